// Finds the chains that start with someone whom a coordinator has asked for. Such a chain has to
// fit beside the firm ones. The others, which are called loose here, give way if they must.
import ./board { Board, Step }
import ./chain { Chain, Reason }
import ./planner { usual_work }
import ./search { Budget, Outcome }

// Holds a chain that starts with each of `asks`, and returns the reasons of the seats that get
// none. `board` has the firm chains, and not those that are `loose`.
//
// One change can break any number of pins, and still has to end in time. So they share the `work`,
// as the seats of an interview in focus do. Sparing the loose chains gets as much again.
pub fn hold_chains(
  edit board: Board,
  asks: [Step],
  loose: [Chain],
  work: Int = usual_work,
) -> Map<Size, Reason> {
  // Nobody leaves a seat just to keep a loose offer.
  var must_move = List<Step>(), refused = Map<Size, Reason>(), no_work = Budget { left: 0 }
  for ask in asks {
    match find(board, ask, edit no_work) {
      :found(steps) => board.hold(steps)
      :failed(_, _) => must_move.push(ask)
    }
  }

  if must_move.is_empty() { return refused }
  var crowded = with_loose_chains(board, loose)
  var left = work, for_sparing = Budget { left: work }
  loop {
    for done, ask in must_move {
      share = left / (must_move.size - done)
      var budget = Budget { left: share }
      match hold_chain(edit board, edit crowded, ask, edit budget, edit for_sparing) {
        some(reason) => refused[ask.seat] = reason
        none => _ = refused.swap_remove(ask.seat)
      }

      left -= share - budget.left
    }

    // What the easy ones didn't use goes to those that were cut short.
    count = must_move.size
    must_move.retain(ask => refused.get(ask.seat) == :search_cut_short)
    if must_move.size == count or left <= 0 { return refused }
  }
}

// Holds a chain on both boards, or returns why there's none. `crowded` is `board` with the loose
// chains that may still be spared.
fn hold_chain(
  edit board: Board,
  edit crowded: Board,
  ask: Step,
  edit budget: Budget,
  edit for_sparing: Budget,
) -> Reason? {
  var outcome = find_sparing(board, edit crowded, ask, edit for_sparing)
  if outcome is :failed(_, _) { outcome = find(board, ask, edit budget) }
  match outcome {
    :found(steps) => {
      for step in steps { release_loose_offers(board, edit crowded, step.person) }
      crowded.hold(steps)
      board.hold(steps)
      none
    }
    :failed(reason, _) => reason
  }
}

fn with_loose_chains(board: Board, loose: [Chain]) -> Board {
  var crowded = copy board
  for chain in loose {
    if crowded.steps_for(chain.moves) is some(steps) { crowded.hold(steps) }
  }

  crowded
}

// Looks for a chain that spares every loose one, or else all but those that ask the named person.
fn find_sparing(board: Board, edit crowded: Board, ask: Step, edit budget: Budget) -> Outcome {
  if find(crowded, ask, edit budget) is :found(steps) { return :found(steps) }
  release_loose_offers(board, edit crowded, ask.person)
  find(crowded, ask, edit budget)
}

fn release_loose_offers(board: Board, edit crowded: Board, person: Size) {
  for chain in Set.of(crowded.people[person].offers.map(offer => offer.chain)) {
    if not board.chains.has(chain) { _ = crowded.release(chain) }
  }
}

fn find(board: Board, ask: Step, edit budget: Budget) -> Outcome {
  search.find_chain_by(board, ask.seat, [ask.person], edit budget)
}
