// Confirming and declining. An answer covers all of that person's moves in the chain.
import error
import ./chain { Chain }
import ./schedule { Name }
import ./state { State }

// Returns a chain that can still be answered or committed.
pub fn open_chain(state: State, id: Str, now: Moment) -> Chain {
  chain = error.found(state.chains.get(id))
  if chain.status is not :proposed {
    fail error.conflict("the chain is already {chain.status}", code: "{chain.status}")
  }

  if chain.deadline() <= now {
    fail error.conflict("one of the chain's interviews has begun", code: "outdated")
  }

  chain
}

// The interviewer whom `account` answers for. If the chain doesn't ask them, it isn't found.
pub fn respondent(state: State, id: Str, account: Str) -> Name {
  name = error.found(state.interviewer_of(account))
  if not error.found(state.chains.get(id)).asks(name) { fail error.not_found() }
  Name(name)
}

pub fn confirm(edit state: State, id: Str, name: Name, now: Moment) {
  var chain = open_chain(state, id, now)
  chain.confirmed_by.push_unique(name)
  state.chains.put(id, chain)
}

// Who ended a chain: someone whom it asked, or a coordinator who has given up on them.
pub type Ending = declined | withdrawn

// Ends a chain, and keeps `name` from being offered its interviews again.
pub fn rule_out(edit state: State, id: Str, name: Name, ending: Ending, now: Moment) {
  var chain = open_chain(state, id, now)
  if not chain.asks(name) {
    fail error.conflict("the chain doesn't ask that person", code: "not_asked")
  }

  for done, move in chain.moves {
    invariant every earlier in chain.moves[..done] {
      earlier.interviewer != name or match ending {
        :declined => state.declines.row((earlier.seat.0, name)) is not none
        :withdrawn => state.withdrawals.row((earlier.seat.0, name)) is not none
      }
    }

    if move.interviewer != name { continue }
    match ending {
      :declined => state.declines.put((move.seat.0, name), now)
      :withdrawn => state.withdrawals.put((move.seat.0, name), now)
    }
  }

  chain.status = match ending {
    :declined => :declined
    :withdrawn => :withdrawn
  }

  chain.ruled_out = name
  state.chains.put(id, chain)
}
