// Recording the interviews that have been booked with candidates.
import error
import json { Json }
import zone
import ./schedule { Name, Seat, SeatId, Slot, longest_interview, week_of }
import ./staffing
import ./state { State, loads_follow_seat }

// A seat with no interviewer is booked empty.
pub data NewSeat { skill: Name, interviewer: Name? = none }
pub type Panel = List<NewSeat> where 1 <= it.size <= 20, "must have 1 to 20 seats"
pub data NewInterview { id: Name, candidate: Name, start: Moment, end: Moment, seats: Panel }
pub NewInterview is Json

// A failure names its field, as in "interviews[2].seats[0]", and the caller has to discard `state`.
pub fn book_all(edit state: State, interviews: [NewInterview], time_zone: zone.Zone) {
  claim if (old state).has_no_clashes() { state.has_no_clashes() }
  claim if (old state).has_no_candidate_clashes() { state.has_no_candidate_clashes() }
  claim if succeeds { only_adds_interviews(old state, state, time_zone) }
  claim state.breaks_no_limit(old state) and state.seats_only_the_fit(old state)
  claim identical(state.chains, old state.chains)

  for position, interview in interviews {
    // The interviews so far are all new,
    invariant only_adds_interviews(old state, state, time_zone)

    // and each holder may have their seat.
    invariant state.breaks_no_limit(old state) and state.seats_only_the_fit(old state)

    book(edit state, interview, time_zone, "interviews[{position}]")
  }
}

// Every seat stays as it was, and a new one is in a new interview, at the time of its first seat
// and in the week of that time.
pub spec fn only_adds_interviews(before: State, after: State, time_zone: zone.Zone) -> Bool {
  opaque
  every id: SeatId {
    if before.seats.row(id) is some(seat) {
      after.seats.row(id) == seat
    } else if after.seats.row(id) is some(seat) {
      before.seats.count_in(:under(id.0)) == 0
        and after.seats.row((id.0, 0))?.slot == seat.slot
        and seat.slot.week == week_of(seat.slot.start, time_zone)
    }
  }
}

fn book(edit state: State, interview: NewInterview, time_zone: zone.Zone, path: Str) {
  claim if (old state).has_no_clashes() { state.has_no_clashes() }
  claim if (old state).has_no_candidate_clashes() { state.has_no_candidate_clashes() }
  claim if succeeds { only_adds_interviews(old state, state, time_zone) }
  claim state.breaks_no_limit(old state) and state.seats_only_the_fit(old state)

  NewInterview { id, candidate, start, end, seats } = interview
  if not (start < end and end - start <= longest_interview) {
    fail error.with_field(
      error.bad_request("must be after the start, and within 24 hours of it"),
      "{path}.end",
    )
  }

  if state.seats.count_under(id) > 0 {
    fail error.with_field(
      error.conflict("that id is already booked", code: "already_booked"),
      "{path}.id",
    )
  }

  slot = Slot { candidate, start, end, week: week_of(start, time_zone) }
  if candidate_seat_during(state, slot) is not none {
    fail error.with_field(busy_candidate_error(), "{path}.candidate")
  }

  for number, seat in seats {
    invariant if (old state).has_no_candidate_clashes() { state.has_no_candidate_clashes() }
    invariant only_adds_interviews(old state, state, time_zone)
    invariant state.breaks_no_limit(old state) and state.seats_only_the_fit(old state)
    invariant every other: SeatId {
      if other.0 != id and state.seats.row(other) is some(booked) { is_apart(booked.slot, slot) }
    }

    invariant if number > 0 { state.seats.row((id, 0))?.slot == slot }

    spec earlier = state
    state.seats.insert((id, number), Seat { slot, skill: seat.skill })
    proof loads_follow_seat(earlier, state, (id, number))
    prove state.breaks_no_limit(old state)
    if seat.interviewer is some(name) {
      staffing.assign(edit state, (id, number), name) catch conflict {
        fail error.with_field(conflict.to_error(), "{path}.seats[{number}]")
      }
    }
  }
}

pub fn busy_candidate_error() -> error.Error {
  error.conflict("the candidate has another interview at that time", code: "double_booked")
}

// A seat in an interview that the slot's candidate has, and that overlaps it.
pub fn candidate_seat_during(state: State, slot: Slot) -> SeatId? {
  claim match result {
    some(id) => state.seats.row(id) is some(seat) and not is_apart(seat.slot, slot)
    none => every id: SeatId {
      if state.seats.row(id) is some(seat) { is_apart(seat.slot, slot) }
    }
  }

  nearby = candidate_seats(state, slot.candidate, slot.start - longest_interview, slot.end)
  nearby.first_where(
    id => state.seats.get(id) is some(seat) and seat.slot.overlaps(slot.start, slot.end)
  )
}

spec fn is_apart(a: Slot, b: Slot) -> Bool {
  a.candidate != b.candidate or a.end <= b.start or b.end <= a.start
}

// The seats of a candidate's interviews that start in a period.
fn candidate_seats(state: State, candidate: Str, from: Moment, until: Moment) -> List<SeatId> {
  claim every id in result { state.seats.row(id)?.slot.candidate == candidate }
  claim every id: SeatId {
    if state.seats.row(id) is some(seat)
        and seat.slot.candidate == candidate
        and from <= seat.slot.start < until {
      result.has(id)
    }
  }

  state.seats.all_by(it => it.candidate).from((candidate, from)).before((candidate, until)).keys()
}

// Forgets an interview, as if it had never been booked.
pub fn cancel(edit state: State, id: Str) {
  claim state.adds_no_load(old state)
  claim every seat: SeatId {
    state.seats.row(seat) == (old state).seats.row(seat)
      or (seat.0 == id and state.seats.row(seat) is none)
  }

  claim if succeeds { state.seats.count_in(:under(id)) == 0 }
  claim identical(state.chains, old state.chains)
  claim every key: (Text, Text) {
    key.0 == id
      or (state.declines.row(key) == (old state).declines.row(key)
        and state.withdrawals.row(key) == (old state).withdrawals.row(key))
  }

  seats = state.seats.keys_in(:under(id))
  if seats.is_empty() { fail error.not_found() }
  for done, seat in seats {
    invariant state.adds_no_load(old state)

    // The seats so far are gone,
    invariant every i in 0..done { state.seats.row(seats[i]) is none }

    // the rest are still there,
    invariant every i in done..seats.size { state.seats.row(seats[i]) is not none }

    // and so each removal lowers the count by one.
    invariant state.seats.count_in(:under(id)) == seats.size - done

    spec earlier = state
    state.seats.remove(seat)
    proof loads_follow_seat(earlier, state, seat)
  }

  _ = state.declines.remove_range(:under(id))
  _ = state.withdrawals.remove_range(:under(id))
}
