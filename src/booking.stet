// Recording the interviews that have been booked with candidates.
import error
import json { Json }
import zone
import ./schedule { Name, Seat, SeatId, Slot, longest_interview, week_of }
import ./staffing
import ./state { State }

// A seat with no interviewer is booked empty.
pub data NewSeat { skill: Name, interviewer: Name? = none }
pub type Panel = List<NewSeat> where 1 <= it.size <= 20, "must have 1 to 20 seats"
pub data NewInterview { id: Name, candidate: Name, start: Moment, end: Moment, seats: Panel }
pub NewInterview is Json

// A failure names its field, as in "interviews[2].seats[0]", and the caller has to discard `state`.
pub fn book_all(edit state: State, interviews: [NewInterview], time_zone: zone.Zone) {
  claim if (old state).has_no_clashes() { state.has_no_clashes() }
  claim if succeeds { only_adds_interviews(old state, state) }

  for position, interview in interviews {
    invariant only_adds_interviews(old state, state)

    book(edit state, interview, time_zone, "interviews[{position}]")
  }
}

// Every seat stays as it was, and a new one is in a new interview, at the time of its first seat.
pub spec fn only_adds_interviews(before: State, after: State) -> Bool {
  every id: SeatId {
    if before.seats.row(id) is some(seat) {
      after.seats.row(id) == seat
    } else if after.seats.row(id) is some(seat) {
      before.seats.count_in(:under(id.0)) == 0 and after.seats.row((id.0, 0))?.slot == seat.slot
    }
  }
}

fn book(edit state: State, interview: NewInterview, time_zone: zone.Zone, path: Str) {
  claim if (old state).has_no_clashes() { state.has_no_clashes() }
  claim if succeeds { only_adds_interviews(old state, state) }

  NewInterview { id, candidate, start, end, seats } = interview
  if not (start < end and end - start <= longest_interview) {
    fail error.with_field(
      error.bad_request("must be after the start, and within 24 hours of it"),
      "{path}.end",
    )
  }

  if state.seats.count_under(id) > 0 {
    fail error.with_field(
      error.conflict("that id is already booked", code: "already_booked"),
      "{path}.id",
    )
  }

  slot = Slot { candidate, start, end, week: week_of(start, time_zone) }
  if is_candidate_booked(state, slot) {
    busy = error.conflict("the candidate has another interview at that time", code: "double_booked")
    fail error.with_field(busy, "{path}.candidate")
  }

  for number, seat in seats {
    invariant if (old state).has_no_clashes() { state.has_no_clashes() }
    invariant only_adds_interviews(old state, state)
    invariant if number > 0 { state.seats.row((id, 0))?.slot == slot }

    state.seats.insert((id, number), Seat { slot, skill: seat.skill })
    if seat.interviewer is some(name) {
      staffing.assign(edit state, (id, number), name) catch conflict {
        fail error.with_field(conflict.to_error(), "{path}.seats[{number}]")
      }
    }
  }
}

fn is_candidate_booked(state: State, slot: Slot) -> Bool {
  nearby = state.seats
    .all_by(it => it.candidate)
    .from((slot.candidate, slot.start - longest_interview))
    .before((slot.candidate, slot.end))
  nearby.values().any(seat => seat.slot.overlaps(slot.start, slot.end))
}

// Forgets an interview, as if it had never been booked.
pub fn cancel(edit state: State, id: Str) {
  if state.seats.count_under(id) == 0 { fail error.not_found() }
  _ = state.seats.remove_range(:under(id))
  _ = state.ruled_out.remove_range(:under(id))
}
