// Makes a chain's moves. Nothing here trusts the planner: every move is checked again.
import error
import ./answers
import ./chain { Chain, Move }
import ./schedule { Name, SeatId }
import ./staffing
import ./state { State }

// If it fails, the caller has to discard `state`, as a change does.
pub fn commit(edit state: State, id: Str, now: Moment) {
  // Everyone in the chain had confirmed it, and now has their seat.
  claim if succeeds {
    (old state).chains.row(id) is some(chain)
      and chain.status is :proposed
      and every move in chain.moves {
        chain.confirmed_by.has(move.interviewer)
          and state.seats.row(move.seat)?.holder == move.interviewer
      }
  }

  // The seats were as the chain said, and nothing changes but they and the chain's status.
  claim if succeeds {
    (old state).chains.row(id) is some(chain)
      and has_seats_as_offered(old state, chain.moves)
      and keeps_other_seats(old state, state, chain.moves)
      and state.chains.row(id) == Chain { ..chain, status: :committed }
      and state.chains.differs_only_at((old state).chains, id)
  }

  // No seat that was filled is left empty.
  claim if succeeds {
    every seat: SeatId {
      if (old state).seats.row(seat)?.holder is not none {
        state.seats.row(seat)?.holder is not none
      }
    }
  }

  // Nobody gets a seat in an interview that they declined or are withdrawn from.
  claim if succeeds {
    every seat: SeatId {
      state.seats.row(seat) == (old state).seats.row(seat)
        or (state.seats.row(seat)?.holder is some(name)
          and state.declines.row((seat.0, name)) is none
          and state.withdrawals.row((seat.0, name)) is none)
    }
  }

  claim state.has_same_past(old state, now)
  claim state.breaks_no_limit(old state) and state.seats_only_the_fit(old state)

  var chain = answers.open_chain(state, id, now)
  if chain.unconfirmed_moves() > 0 {
    fail error.conflict("not everyone in the chain has confirmed", code: "not_confirmed")
  }

  if not is_as_offered(state, chain.moves) {
    fail error.conflict("the chain's seats have changed", code: "outdated")
  }

  if chain.moves.any(move => state.is_ruled_out(move.seat.0, move.interviewer)) {
    fail error.conflict(
      "someone in the chain has been ruled out of their interview",
      code: "outdated",
    )
  }

  make_moves(edit state, chain.moves) catch conflict { fail conflict.to_error() }
  chain.status = :committed
  state.chains.put(id, chain)
}

// Whether each seat is the one that was agreed to, and is held by the person who agreed to leave
// it.
fn is_as_offered(state: State, moves: [Move]) -> Bool {
  claim result == has_seats_as_offered(state, moves)

  var leaver: Name? = none
  for done, move in moves {
    invariant leaver == if done == 0 { none } else { moves[done - 1].interviewer }

    seat = state.seats.get(move.seat) else return false
    if seat.slot != move.slot or seat.skill != move.skill or seat.holder != leaver { return false }
    leaver = move.interviewer
  }

  true
}

spec fn has_seats_as_offered(state: State, moves: [Move]) -> Bool {
  every i, move in moves {
    state.seats.row(move.seat) is some(seat)
      and seat.slot == move.slot
      and seat.skill == move.skill
      and seat.holder == if i == 0 { none } else { moves[i - 1].interviewer }
  }
}

// Everyone stands up before anyone sits down, so that the seat they're leaving isn't in their way.
fn make_moves(edit state: State, moves: [Move]) {
  claim if succeeds {
    every move in moves { state.seats.row(move.seat)?.holder == move.interviewer }
  }

  claim keeps_other_seats(old state, state, moves)
  claim state.breaks_no_limit(old state) and state.seats_only_the_fit(old state)

  for move in moves { staffing.vacate(edit state, move.seat) }

  for done, move in moves {
    invariant state.breaks_no_limit(old state) and state.seats_only_the_fit(old state)
    invariant every i in 0..done {
      state.seats.row(moves[i].seat)?.holder == moves[i].interviewer
    }

    staffing.assign(edit state, move.seat, move.interviewer)
  }
}

spec fn keeps_other_seats(before: State, after: State, moves: [Move]) -> Bool {
  every seat: SeatId {
    after.seats.row(seat) == before.seats.row(seat) or any move in moves { move.seat == seat }
  }
}
