// Helpers that build a small schedule, for tests that need no server. Times are whole hours from
// the midnight that begins a Monday, and it's now hour 0.
import zone
import ./board { Board, Step }
import ./schedule { Absence, Interviewer, Name, Seat, Slot, WeeklyLimit }
import ./staffing
import ./state { State }

pub const week = 168

pub fn hour(number: Int) -> Moment { Moment.from_seconds(1_803_859_200) + 1h * number }

fn name_of(text: Str) -> Name { Name.of(text) else panic("bad name") }

// `skills` is a list of words.
pub fn hire(edit state: State, name: Str, skills: Str, weekly_limit: WeeklyLimit = 5) {
  interviewer = Interviewer { account: name, skills: skills.words().map(name_of), weekly_limit }
  state.interviewers.put(name, interviewer)
}

pub fn slot(candidate: Str, start: Int, hours: Int = 1) -> Slot {
  Slot {
    candidate: name_of(candidate),
    start: hour(start),
    end: hour(start + hours),
    week: schedule.week_of(hour(start), zone.Zone.new_utc()),
  }
}

// `panel` is written as "coding:ann design:bo coding".
pub fn book(edit state: State, id: Str, at: Slot, panel: Str) {
  for number, word in panel.words().list() {
    (skill, holder) = word.cut(':')
    state.seats.insert((id, number), Seat { slot: at, skill: name_of(skill) })
    if holder is some(name) { staffing.assign(edit state, (id, number), name_of(name)) }
  }
}

pub fn send_away(edit state: State, name: Str, start: Int, end: Int) {
  absence = Absence { interviewer: name_of(name), start: hour(start), end: hour(end) }
  staffing.add_absence(edit state, "{name} {start} {end}", absence, hour(0))
}

// Writes a chain as "ann>a bo>b", for the interview that each person joins.
pub fn show_chain(board: Board, steps: [Step]) -> Text {
  steps.map(step => "{board.people[step.person].name}>{board.places[step.seat].id.0}").join(" ")
}

// Reads moves as `show_chain` writes them, whether or not they could be made.
pub fn steps_in(board: Board, moves: Str) -> List<Step> {
  moves.words().map(move => {
    (name, interview) = move.cut('>')
    Step {
      person: board.people.find_where(person => person.name == name) else panic("no such person"),
      seat: seat_of(board, interview else panic("bad move")),
    }
  })
}

// An interview's first seat.
pub fn seat_of(board: Board, interview: Str) -> Size {
  board.places.find_where(place => place.id.0 == interview) else panic("it isn't on the board")
}
