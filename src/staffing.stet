// Who may take a seat. Every seat gets its holder through `assign`.
import error
import ./schedule { Interviewer, Name, Seat, SeatId, Slot, longest_interview }
import ./state { State }

// Why someone can't take a seat.
pub type Conflict = not_an_interviewer | not_qualified | double_booked | same_candidate | over_limit

table describe(conflict: Conflict) -> Literal {
  :not_an_interviewer => "that person isn't an interviewer"
  :not_qualified      => "the interviewer doesn't have the seat's skill"
  :double_booked      => "the interviewer has another interview at that time"
  :same_candidate     => "the interviewer is already assigned to that candidate"
  :over_limit         => "the interviewer would be over their weekly limit"
}

pub fn Conflict.to_error(self) -> error.Error { error.conflict("{describe(self)}", code: "{self}") }

// Gives an empty seat to `name`, or fails with the reason that they can't have it.
pub fn assign(edit state: State, id: SeatId, name: Name) {
  var seat = state.seats.get(id) else panic("only a seat that exists is assigned")
  if seat.holder is not none { panic("only an empty seat is assigned") }
  if conflict(state, name, seat.skill, seat.slot) is some(found) { fail found }
  seat.holder = name
  state.seats.put(id, seat)
}

fn conflict(state: State, name: Str, skill: Name, slot: Slot) -> Conflict? {
  interviewer = state.interviewers.get(name) else return :not_an_interviewer
  if not interviewer.skills.has(skill) { return :not_qualified }
  if state.seats.count_by(it => it.holder_candidate, (name, slot.candidate)) > 0 {
    return :same_candidate
  }

  if is_booked(state, name, slot) { return :double_booked }
  if load(state, name, slot.week) >= interviewer.weekly_limit { return :over_limit }
  none
}

fn is_booked(state: State, name: Str, slot: Slot) -> Bool {
  nearby = state.seats
    .all_by(it => it.holder)
    .from((name, slot.start - longest_interview))
    .before((name, slot.end))
  nearby.values().any(seat => seat.slot.overlaps(slot.start, slot.end))
}

// How many interviews someone has in a week.
fn load(state: State, name: Str, week: Int) -> Int {
  state.seats.count_by(it => it.holder_week, (name, week))
}

// Someone's seats in the interviews that haven't begun, soonest first.
pub fn upcoming_seats(state: State, name: Str, now: Moment) -> List<(SeatId, Seat)> {
  state.seats.all_by(it => it.holder).under(name).after((name, now)).to_list()
}

// Adds or changes an interviewer. It fails if the new limit is below what they're booked for in a
// week where they still have an interview to come.
pub fn save_interviewer(edit state: State, name: Name, interviewer: Interviewer, now: Moment) {
  for (_, seat) in upcoming_seats(state, name, now) {
    if load(state, name, seat.slot.week) > interviewer.weekly_limit { fail Conflict.over_limit }
  }

  state.interviewers.put(name, interviewer)
}
