// Who could take an empty seat, and what stops each of them. Offers don't count, only seats held.
import error
import ./schedule { Seat, SeatId, Slot }
import ./staffing
import ./state { State }

// Returns a seat that's empty and still to come.
pub fn open_seat(state: State, id: SeatId, now: Moment) -> Seat {
  seat = error.found(state.seats.get(id))
  if seat.slot.start <= now {
    fail error.conflict("the interview has begun", code: "begun")
  }

  if seat.holder is not none {
    fail error.conflict("someone has that seat", code: "seat_filled")
  }

  seat
}

pub type Obstacle = declined | withdrawn | absent | same_candidate | double_booked | over_limit

// `load` counts their seats in the interview's week.
pub data Option { interviewer: Text, load: Int, weekly_limit: Int, obstacles: List<Obstacle> }

// Everyone who has the seat's skill, with the easiest to use first.
pub fn list(state: State, id: SeatId, seat: Seat) -> List<Option> {
  claim every option in result { is_right(state, id, seat, option) }
  claim every name: Text {
    if state.interviewers.row(name) is some(interviewer) and interviewer.skills.has(seat.skill) {
      result.any(option => option.interviewer == name)
    }
  }

  state.interviewers.all()
    .keys()
    .filter_map(name => option_for(state, id, seat, name))
    .sorted_by(option => (option.obstacles.size, option.load, option.interviewer[..]))
}

// Someone has no obstacles exactly when they could be given the seat, with nobody else moving.
spec fn is_right(state: State, id: SeatId, seat: Seat, option: Option) -> Bool {
  option.obstacles.is_empty()
    == (state.may_take(option.interviewer, seat)
      and state.declines.row((id.0, option.interviewer)) is none
      and state.withdrawals.row((id.0, option.interviewer)) is none)
}

fn option_for(state: State, id: SeatId, seat: Seat, name: Text) -> Option? {
  claim (result is not none)
    == (state.interviewers.row(name) is some(it) and it.skills.has(seat.skill))
  claim if result is some(option) {
    option.interviewer == name and is_right(state, id, seat, option)
  }

  interviewer = try state.interviewers.get(name)
  if not interviewer.skills.has(seat.skill) { return none }

  Slot { candidate, start, end, week } = seat.slot
  load = staffing.load(state, name, week)
  var obstacles = List<Obstacle>()
  if state.declines.has((id.0, name)) { obstacles.push(:declined) }
  if state.withdrawals.has((id.0, name)) { obstacles.push(:withdrawn) }
  if staffing.is_absent(state, name, seat.slot) { obstacles.push(:absent) }
  if staffing.seat_with_candidate(state, name, candidate) is not none {
    obstacles.push(:same_candidate)
  }

  if not staffing.seats_during(state, name, start, end).is_empty() {
    obstacles.push(:double_booked)
  }

  if load >= interviewer.weekly_limit { obstacles.push(:over_limit) }
  Option { interviewer: name, load, weekly_limit: interviewer.weekly_limit, obstacles }
}
