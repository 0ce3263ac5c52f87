// Correcting a mistyped candidate. No other module can change an interview's candidate.
import error
import server/store
import ./booking
import ./schedule { Name, Seat, SeatId, Slot }
import ./staffing
import ./state { State, loads_follow_seat }

// How often each interview has been corrected since the server started. `State.rules` can't see a
// request, so this is how it tells a correction from any other change.
pub type Corrections { counts: store.Table<Text, Int, store.Unsaved> = store.Table() }
pub Corrections is store.Tables { may edit }

pub fn Corrections.new() -> Corrections { Corrections {} }

pub fn Corrections.count(self, interview: Str) -> Int { @counts.get(interview) else 0 }

pub inline fn Corrections.has_none_since(self, before: Corrections) -> Bool {
  @counts.all_changes(before.counts, (_, _, _) => false)
}

// Why an interview can't have a candidate. `other` is a seat in one of that candidate's interviews,
// which is at the same time, or is held by `person`, who is on this panel too.
pub type Clash = double_booked(other: SeatId) | same_candidate(person: Name, other: SeatId)

// Gives an interview another candidate, or returns false if it has that one already.
pub fn correct(edit state: State, id: Str, candidate: Name) -> Bool {
  claim if succeeds { only_renames(old state, state, id, candidate) }
  claim identical(state, State { ..old state, seats: state.seats, corrections: state.corrections })
  claim if (old state).has_no_clashes() { state.has_no_clashes() }
  claim if (old state).has_no_candidate_clashes() { state.has_no_candidate_clashes() }
  claim state.adds_no_load(old state)

  // The same name changes nothing, and another reaches every seat.
  claim if (old state).seats.row((id, 0))?.slot.candidate == candidate {
    succeeds and not result and identical(state, old state)
  } else if succeeds {
    result
      and state.corrections.count(id) > (old state).corrections.count(id)
      and every seat_id: SeatId {
        if seat_id.0 == id and state.seats.row(seat_id) is some(seat) {
          seat.slot.candidate == candidate
        }
      }
  }

  // A refusal changes nothing, and no name is turned down without cause.
  claim if fails { identical(state, old state) }
  claim if fails Clash(clash) {
    is_real(old state, id, candidate, clash)
  } else if fails {
    (old state).seats.row((id, 0)) is none
  }

  booked = error.found(state.seats.get((id, 0))).slot
  if booked.candidate == candidate { return false }

  seats = state.seats.keys_in(:under(id))
  if seats.any(seat_id => state.seats.get(seat_id)?.slot != booked) {
    panic("an interview's seats all have the same slot")
  }

  slot = Slot { ..booked, candidate }
  prove every seat_id: SeatId {
    if seat_id.0 == id and state.seats.row(seat_id) is some(seat) { seat.slot == booked }
  }

  if booking.candidate_seat_during(state, slot) is some(other) { fail Clash.double_booked(other) }
  if find_meeting(state, seats, candidate) is some((person, other)) {
    fail Clash.same_candidate(person, other)
  }

  for done, seat_id in seats {
    invariant only_renames(old state, state, id, candidate) and state.adds_no_load(old state)
    invariant every i in 0..done { state.seats.row(seats[i])?.slot == slot }
    invariant every i in done..seats.size { state.seats.row(seats[i])?.slot == booked }

    // The checks above cover the whole panel, so renaming one seat makes no clash for anyone,
    invariant if (old state).has_no_clashes() { state.has_no_clashes() }

    // or for the candidate.
    invariant if (old state).has_no_candidate_clashes() { state.has_no_candidate_clashes() }

    seat = state.seats.get(seat_id) else panic("a correction removes no seat")

    // Its holder has no other seat on this panel, and none with the candidate on another.
    prove if (old state).has_no_clashes() and seat.holder is not none {
      every other: SeatId {
        if other != seat_id
            and state.seats.row(other) is some(held)
            and held.holder == seat.holder {
          other.0 != id and held.slot.candidate != candidate
        }
      }
    }

    spec earlier = state
    state.seats.put(seat_id, Seat { ..seat, slot })
    proof loads_follow_seat(earlier, state, seat_id)
  }

  state.corrections.counts.put(id, state.corrections.count(id) + 1)
  true
}

// Someone who holds one of `seats` and also has a seat with `candidate`, and that other seat.
fn find_meeting(state: State, seats: [SeatId], candidate: Name) -> (Name, SeatId)? {
  claim match result {
    some((person, other)) => seats.any(id => state.seats.row(id)?.holder == person)
      and state.seats.row(other) is some(seat)
      and seat.holder == person
      and seat.slot.candidate == candidate
    none => every id in seats {
      every other: SeatId {
        if state.seats.row(id)?.holder is some(person) and state.seats.row(other) is some(seat) {
          seat.holder != person or seat.slot.candidate != candidate
        }
      }
    }
  }

  for id in seats {
    person = state.seats.get(id)?.holder else continue
    if staffing.seat_with_candidate(state, person, candidate) is some(other) {
      return (person, other)
    }
  }

  none
}

// Each seat is as it was, or is in that interview and differs only by having that candidate.
pub spec fn only_renames(before: State, after: State, interview: Str, candidate: Name) -> Bool {
  every id: SeatId {
    after.seats.row(id) == before.seats.row(id)
      or (id.0 == interview
        and before.seats.row(id) is some(was)
        and after.seats.row(id) == Seat { ..was, slot: Slot { ..was.slot, candidate } })
  }
}

// Whether, with that interview, the candidate would be in two places at once or meet someone twice,
// in just the way that `clash` says.
spec fn is_real(state: State, interview: Str, candidate: Name, clash: Clash) -> Bool {
  any id: SeatId {
    id.0 == interview and state.seats.row(id) is some(own) and match clash {
      :double_booked(other) => is_elsewhere_with(state, other, interview, candidate)
        and state.seats.row(other) is some(seat)
        and own.slot.start < seat.slot.end
        and seat.slot.start < own.slot.end
      :same_candidate(person, other) => is_elsewhere_with(state, other, interview, candidate)
        and own.holder == person
        and state.seats.row(other)?.holder == person
    }
  }
}

spec fn is_elsewhere_with(state: State, id: SeatId, interview: Str, candidate: Name) -> Bool {
  id.0 != interview and state.seats.row(id)?.slot.candidate == candidate
}
