// Correcting a mistyped candidate. No other module can change an interview's candidate.
import error
import server/store
import ./booking
import ./schedule { Name, Seat, SeatId, Slot }
import ./staffing { Conflict }
import ./state { State, loads_follow_seat }

// How often each interview has been corrected since the server started. `State.rules` can't see a
// request, so this is how it tells a correction from any other change.
pub type Corrections { counts: store.Table<Text, Int, store.Unsaved> = store.Table() }
pub Corrections is store.Tables { may edit }

pub fn Corrections.new() -> Corrections { Corrections {} }

pub fn Corrections.count(self, interview: Str) -> Int { @counts.get(interview) else 0 }

pub inline fn Corrections.has_none_since(self, before: Corrections) -> Bool {
  @counts.all_changes(before.counts, (_, _, _) => false)
}

// Gives an interview another candidate, or returns false if it has that one already. If it fails,
// the caller has to discard `state`, as a change does.
pub fn correct(edit state: State, id: Str, candidate: Name) -> Bool {
  claim if succeeds { only_renames(old state, state, id, candidate) }
  claim identical(state, State { ..old state, seats: state.seats, corrections: state.corrections })
  claim if (old state).has_no_clashes() { state.has_no_clashes() }
  claim if (old state).has_no_candidate_clashes() { state.has_no_candidate_clashes() }
  claim state.adds_no_load(old state)

  // The same name changes nothing, and another reaches every seat.
  claim if (old state).seats.row((id, 0))?.slot.candidate == candidate {
    succeeds and not result and identical(state, old state)
  } else if succeeds {
    result
      and state.corrections.count(id) > (old state).corrections.count(id)
      and every seat_id: SeatId {
        if seat_id.0 == id and state.seats.row(seat_id) is some(seat) {
          seat.slot.candidate == candidate
        }
      }
  }

  // No name is turned down without cause.
  claim if fails {
    (old state).seats.row((id, 0)) is none or would_clash(old state, id, candidate)
  }

  booked = error.found(state.seats.get((id, 0))).slot
  if booked.candidate == candidate { return false }

  seats = state.seats.keys_in(:under(id))
  if seats.any(seat_id => state.seats.get(seat_id)?.slot != booked) {
    panic("an interview's seats all have the same slot")
  }

  slot = Slot { ..booked, candidate }
  booking.check_candidate_is_free(state, slot, "candidate")
  for done, seat_id in seats {
    invariant only_renames(old state, state, id, candidate) and state.adds_no_load(old state)
    invariant if (old state).has_no_clashes() { state.has_no_clashes() }
    invariant if (old state).has_no_candidate_clashes() { state.has_no_candidate_clashes() }
    invariant every i in 0..done { state.seats.row(seats[i])?.slot == slot }
    invariant every i in done..seats.size { state.seats.row(seats[i])?.slot == booked }

    seat = state.seats.get(seat_id) else panic("a correction removes no seat")
    if seat.holder is some(name) and staffing.has_candidate(state, name, candidate) {
      fail error.with_field(Conflict.same_candidate.to_error(), "candidate")
    }

    spec earlier = state
    state.seats.put(seat_id, Seat { ..seat, slot })
    proof loads_follow_seat(earlier, state, seat_id)
  }

  state.corrections.counts.put(id, state.corrections.count(id) + 1)
  true
}

// Each seat is as it was, or is in that interview and differs only by having that candidate.
pub spec fn only_renames(before: State, after: State, interview: Str, candidate: Name) -> Bool {
  every id: SeatId {
    after.seats.row(id) == before.seats.row(id)
      or (id.0 == interview
        and before.seats.row(id) is some(was)
        and after.seats.row(id) == Seat { ..was, slot: Slot { ..was.slot, candidate } })
  }
}

// Whether, with that interview, the candidate would be in two places at once or meet someone twice.
spec fn would_clash(state: State, interview: Str, candidate: Name) -> Bool {
  any a: SeatId, b: SeatId {
    a.0 == interview
      and a != b
      and state.seats.row(a) is some(one)
      and state.seats.row(b) is some(other)
      and (b.0 == interview or other.slot.candidate == candidate)
      and ((one.holder is not none and one.holder == other.holder)
        or (b.0 != interview
          and one.slot.start < other.slot.end
          and other.slot.start < one.slot.end))
  }
}
