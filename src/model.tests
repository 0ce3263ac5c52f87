// A slow, plain model of the rules, written from SPEC.md, and small random worlds to try it on. It
// calls nothing of the planner's or of staffing's.
import random
import ./chain { Move }
import ./schedule { Name, Seat, SeatId, Slot, WeeklyLimit }
import ./state { State }
import ./worlds { hour, week }

pub type Seats = Map<SeatId, Seat>

pub fn seats_of(state: State) -> Seats { state.seats.all().to_map() }

// Whether `seats` keeps every rule, for the interviewers and the absences in `state`.
pub fn is_proper(state: State, seats: Seats, now: Moment = hour(0)) -> Bool {
  for id, seat in seats {
    name = seat.holder else continue
    var in_week = 0
    for other_id, other in seats {
      if other.holder != name { continue }
      if other.slot.week == seat.slot.week { in_week += 1 }
      if other_id == id { continue }
      if other.slot.candidate == seat.slot.candidate { return false }
      if other.slot.start <= seat.slot.start < other.slot.end { return false }
    }

    if seat.slot.start <= now { continue }
    interviewer = state.interviewers.get(name) else return false
    if in_week > interviewer.weekly_limit or not interviewer.skills.has(seat.skill) { return false }
    for absence in state.absences.all().values() {
      shares_time = max(absence.start, seat.slot.start) < min(absence.end, seat.slot.end)
      if absence.interviewer == name and shares_time { return false }
    }
  }

  true
}

pub fn set_holder(edit seats: Seats, id: SeatId, name: Str?) {
  edit seat = seats.get(id) else panic("no such seat")
  seat.holder = name.map(text => Name(text))
}

// The seats once an interview is with `candidate`, or none if that would break a rule.
pub fn corrected(state: State, interview: Str, candidate: Name, now: Moment) -> Seats? {
  before = seats_of(state)
  var after = copy before
  for id, seat in before {
    if id.0 != interview or seat.slot.candidate == candidate { continue }
    for _, other in before {
      shares_time = max(other.slot.start, seat.slot.start) < min(other.slot.end, seat.slot.end)
      if other.slot.candidate == candidate and shares_time { return none }
    }

    after[id] = Seat { ..seat, slot: Slot { ..seat.slot, candidate } }
  }

  if is_proper(state, after, now) { after } else { none }
}

// The fewest moves that fill `empty`, found by trying everyone in every way. Each move has to leave
// a proper schedule, and no seat changes hands twice. If `first` is given, they take `empty`.
pub fn fewest_moves(
  state: State,
  seats: Seats,
  empty: SeatId,
  used: List<SeatId> = [],
  first: Str? = none,
) -> Int? {
  var lengths = List<Int>()
  for name in state.interviewers.all().keys() {
    if state.seats.get(empty)?.holder == name { continue }
    if first is some(named) and named != name { continue }
    var taken = copy seats
    set_holder(edit taken, empty, name)
    if is_proper(state, taken) { return 1 }
    for id, seat in seats {
      if seat.holder != name or seat.slot.start <= hour(0) or used.has(id) { continue }
      var moved = copy taken
      set_holder(edit moved, id, none)
      if is_proper(state, moved) and fewest_moves(state, moved, id, used + [empty]) is some(rest) {
        lengths.push(1 + rest)
      }
    }
  }

  lengths.min()
}

// Whether committing any of `chains`, and not the others, keeps every rule.
pub fn is_proper_plan(state: State, chains: [List<Move>]) -> Bool {
  before = seats_of(state)
  for chosen in reverse 0..1 << chains.size {
    var seats = copy before
    for position, moves in chains {
      if ((chosen >> position) & 1) == 0 { continue }
      for move in moves {
        if seats[move.seat] != before[move.seat] { return false }
        set_holder(edit seats, move.seat, move.interviewer)
      }
    }

    if not is_proper(state, seats) { return false }
  }

  true
}

// A crowded schedule, with `empty` seats to fill and at most `filled` others.
pub fn random_world(seed: u64, people: Int, filled: Int, empty: Int) -> State {
  var rng = random.new(seed), state = State {}
  for person in 0..people {
    skills = ["x", "y", "z"].filter(_ => rng.below(5) < 3).join(" ")
    worlds.hire(edit state, "p{person}", skills, WeeklyLimit(1 + rng.below(2)))
    if rng.below(4) == 0 {
      worlds.send_away(edit state, "p{person}", 10 + rng.below(3), 13)
    }
  }

  for number in 0..filled + empty {
    starts = [10, 10, 11, 12, 13, 13, week + 10, -1]
    start = starts[rng.below(if number < empty { 7 } else { 8 })]
    at = worlds.slot("c{rng.below(filled)}", start, hours: 1 + rng.below(2))
    worlds.book(edit state, "i{number}", at, ["x", "y", "z"][rng.below(3)])
    if number >= empty { fill_or_remove(edit state, ("i{number}", 0), edit rng) }
  }

  state
}

fn fill_or_remove(edit state: State, id: SeatId, edit rng: random.Rng) {
  var names = state.interviewers.all().keys(), seats = seats_of(state)
  rng.shuffle(edit names)
  for name in names {
    set_holder(edit seats, id, name)
    if is_proper(state, seats, now: hour(-week)) { return state.seats.put(id, seats[id]) }
  }

  state.seats.remove(id)
}

// Gives people many absences that overlap no interview: before, between and after them, and often
// right beside one.
pub fn add_idle_absences(edit state: State, seed: u64) {
  var rng = random.new(seed)
  slots = state.seats.all().values().map(seat => seat.slot)
  for name in state.interviewers.all().keys() {
    for _ in 0..rng.below(60) {
      start = rng.below(20) + week * rng.below(4)
      end = start + [1, 2, 100][rng.below(3)]
      if slots.all(slot => slot.end <= hour(start) or hour(end) <= slot.start) {
        worlds.send_away(edit state, name, start, end)
      }
    }
  }
}
