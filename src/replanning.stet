// Keeps the stored chains, and the list of unfilled seats, in step with the schedule.
import server/saved_state { Tx }
import ./board { Board, Step }
import ./chain { Chain, Reason }
import ./pins
import ./planner
import ./state { State }

// A stored chain that still works.
data Kept { id: Text, steps: List<Step> }

// Call this at the end of any change that could spoil a chain or make a new one possible. `ended`
// is the id of a chain that the change has declined or withdrawn.
pub fn replan(edit state: State, edit tx: Tx, focus: Str? = none, ended: Str? = none) {
  // Planning only proposes.
  claim identical(state.seats, old state.seats)
    and identical(state.interviewers, old state.interviewers)
    and identical(state.absences, old state.absences)
    and identical(state.declines, old state.declines)
    and identical(state.withdrawals, old state.withdrawals)
    and only_proposes(old state, state)

  // These follow from that, but the routes' proofs need them spelled out.
  claim state.adds_no_load(old state)
  claim every id: Text {
    if state.chains.row(id)?.status == :committed {
      identical(state.chains.row(id), (old state).chains.row(id))
    }
  }

  var board = Board(state, tx.now), kept = Map<Size, Kept>()

  // If two chains no longer fit together, a firm one is kept, or else the one that's closer to
  // being committed.
  proposed = state.proposed_chains().sorted_by(row => row.1.unconfirmed_moves())
  firm_chains = proposed.filter(row => row.1.is_firm())
  loose_chains = proposed.filter(row => not row.1.is_firm())
  var lost = keep_working(edit state, edit board, edit kept, firm_chains)
  if ended is some(id) {
    lost.push(state.chains.get(id) else panic("chains are never removed"))
  }

  pinned_again = ask_again(edit board, lost, loose_chains)
  firm = Set.of(board.chains.keys())
  _ = keep_working(edit state, edit board, edit kept, loose_chains)

  unfilled = planner.plan(edit board, firm, focus)
  for seat, steps in board.chains {
    invariant only_proposes(old state, state)

    if kept.get(seat) is some(earlier) {
      if earlier.steps == steps { continue }
      mark_outdated(edit state, earlier.id)
    }

    is_pinned = pinned_again.has(seat)
    state.chains.insert(tx.new_id(), Chain { moves: board.moves_for(steps), is_pinned })
  }

  save_unfilled(edit state, board, unfilled)
}

// Holds each of `chains` that still works. The others are outdated, and returned.
fn keep_working(
  edit state: State,
  edit board: Board,
  edit kept: Map<Size, Kept>,
  chains: [(Text, Chain)],
) -> List<Chain> {
  claim only_proposes(old state, state)

  var lost = List<Chain>()
  for (id, chain) in chains {
    invariant only_proposes(old state, state)

    if board.steps_for(chain.moves) is some(steps) {
      board.hold(steps)
      kept[steps[0].seat] = Kept { id, steps }
    } else {
      mark_outdated(edit state, id)
      lost.push(chain)
    }
  }

  lost
}

// Holds a new chain for each of the `lost` ones that was pinned, if its named person can still have
// the seat. They can't if they're the one who declined or was withdrawn. Returns those seats.
fn ask_again(edit board: Board, lost: [Chain], loose: [(Text, Chain)]) -> Set<Size> {
  asks = lost
    .filter(chain => chain.is_pinned)
    .filter_map(chain => board.first_step(chain.moves[0].seat, chain.moves[0].interviewer))
  if asks.is_empty() { return Set() }

  _ = pins.hold_chains(edit board, asks, loose.map(row => row.1))
  Set.of(asks.map(ask => ask.seat).filter(seat => board.chains.has(seat)))
}

// Each chain is as it was, or was proposed and is outdated, or is new and has no answers.
pub spec fn only_proposes(before: State, after: State) -> Bool {
  every id: Text {
    match (before.chains.row(id), after.chains.row(id)) {
      (some(was), some(chain)) =>
        chain == was or (was.status is :proposed and chain == Chain { ..was, status: :outdated })
      (none, some(chain)) => chain.confirmed_by.is_empty() and chain.status is :proposed | :outdated
      (was, none) => was is none
    }
  }
}

pub fn mark_outdated(edit state: State, id: Str) {
  _ = state.chains.update(id, chain => {
    if chain.status is not :proposed { panic("only a proposed chain is outdated") }
    chain.status = :outdated
  })
}

// Only the rows that differ are written, since most changes leave most of them as they were.
fn save_unfilled(edit state: State, board: Board, unfilled: Map<Size, Reason>) {
  reasons = Map.of(unfilled.entry_list(), it => (board.places[it.key].id, it.value))
  for id in state.unfilled.all().keys() {
    if not reasons.has(id) { state.unfilled.remove(id) }
  }

  for id, reason in reasons {
    if state.unfilled.get(id) != reason { state.unfilled.put(id, reason) }
  }
}

// The step for a chain whose deadline has come. Its empty seat may still have time for another.
pub fn lapse(edit state: State, edit tx: Tx, _chain_id: Str) { replan(edit state, edit tx) }
