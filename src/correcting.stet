// Correcting a mistyped candidate. No other module can change an interview's candidate.
import error
import server/store
import ./booking
import ./schedule { Name, Seat, Slot }
import ./staffing { Conflict }
import ./state { State }

// How often each interview has been corrected since the server started. `State.rules` can't see a
// request, so this is how it tells a correction from any other change.
pub type Corrections { counts: store.Table<Text, Int, store.Unsaved> = store.Table() }
pub Corrections is store.Tables { may edit }

pub fn Corrections.new() -> Corrections { Corrections {} }

pub fn Corrections.count(self, interview: Str) -> Int { @counts.get(interview) else 0 }

pub inline fn Corrections.has_none_since(self, before: Corrections) -> Bool {
  @counts.all_changes(before.counts, (_, _, _) => false)
}

// Gives an interview another candidate, or returns false if it has that one already. If it fails,
// the caller has to discard `state`, as a change does.
pub fn correct(edit state: State, id: Str, candidate: Name) -> Bool {
  booked = error.found(state.seats.get((id, 0))).slot
  if booked.candidate == candidate { return false }

  slot = Slot { ..booked, candidate }
  booking.check_candidate_is_free(state, slot, "candidate")
  for seat_id in state.seats.keys_in(:under(id)) {
    seat = state.seats.get(seat_id) else panic("a correction removes no seat")
    if seat.slot != booked { panic("an interview's seats all have the same slot") }
    if seat.holder is some(name) and staffing.has_candidate(state, name, candidate) {
      fail error.with_field(Conflict.same_candidate.to_error(), "candidate")
    }

    state.seats.put(seat_id, Seat { ..seat, slot })
  }

  state.corrections.counts.put(id, state.corrections.count(id) + 1)
  true
}
