// Asking for someone by name, which gives a seat a pinned chain.
import error
import server/saved_state { Tx }
import ./board { Board }
import ./chain { Chain, Move }
import ./options
import ./pins
import ./replanning
import ./schedule { Name, SeatId }
import ./staffing { Conflict }
import ./state { State }

// Returns the pinned chain's id. The caller then has to plan again, since other chains may be in
// its way. If it fails, the caller has to discard `state`, as a change does.
pub fn ask(edit state: State, edit tx: Tx, seat: SeatId, name: Name) -> Text {
  claim if succeeds {
    state.chains.row(result) is some(chain)
      and chain.status is :proposed
      and chain.is_pinned
      and chain.moves[0].seat == seat
      and chain.moves[0].interviewer == name
  }

  // It moves nobody, undoes no decline, and lifts no withdrawal but that one.
  claim identical(state.seats, old state.seats) and identical(state.declines, old state.declines)
  claim state.withdrawals.differs_only_at((old state).withdrawals, (seat.0, name))

  claim if succeeds and (old state).chains.row(result) is not none {
    identical(state.withdrawals, old state.withdrawals)
  }

  claim only_pins(old state, state, seat)

  check_person(state, seat, name, tx.now)
  if chain_for(state, seat) is some((id, chain)) {
    // The job that ends a chain at its deadline may not have run yet.
    if tx.now < chain.deadline() {
      if chain.moves[0].interviewer == name {
        state.chains.put(id, Chain { ..chain, is_pinned: true })
        return id
      }

      if not chain.confirmed_by.is_empty() {
        fail error.conflict("someone has confirmed the seat's chain", code: "already_confirmed")
      }
    }

    replanning.mark_outdated(edit state, id)
  }

  state.withdrawals.remove((seat.0, name))
  (new_id, moves) = (tx.new_id(), find_moves(state, seat, name, tx.now))
  if moves[0].seat != seat or moves[0].interviewer != name { panic("the chain starts elsewhere") }
  state.chains.insert(new_id, Chain { moves, is_pinned: true })
  new_id
}

// Each chain is as it was, or is this seat's and is pinned or outdated, or is new and has no
// answers.
pub spec fn only_pins(before: State, after: State, seat: SeatId) -> Bool {
  every id: Text {
    match (before.chains.row(id), after.chains.row(id)) {
      (some(was), some(chain)) => chain == was
        or (was.status is :proposed
          and was.moves[0].seat == seat
          and (chain == Chain { ..was, is_pinned: true }
            or chain == Chain { ..was, status: :outdated }))
      (none, some(chain)) => chain.confirmed_by.is_empty() and chain.status is :proposed
      (was, none) => was is none
    }
  }
}

// Fails if `name` couldn't have the seat, whoever else moved.
fn check_person(state: State, id: SeatId, name: Name, now: Moment) {
  seat = options.open_seat(state, id, now)
  interviewer = state.interviewers.get(name) else fail Conflict.not_an_interviewer.to_error()
  if not interviewer.skills.has(seat.skill) { fail Conflict.not_qualified.to_error() }
  if state.declines.has((id.0, name)) {
    fail error.conflict("the interviewer has declined that interview", code: "declined")
  }

  if staffing.is_absent(state, name, seat.slot) { fail Conflict.absent.to_error() }
}

// The proposed chain that fills an empty seat.
fn chain_for(state: State, seat: SeatId) -> (Text, Chain)? {
  claim if result is some((id, chain)) {
    state.chains.row(id) == chain and chain.status is :proposed and chain.moves[0].seat == seat
  }

  for (id, chain) in state.proposed_chains() {
    if chain.status is not :proposed { panic("only proposed chains are indexed") }
    if chain.moves[0].seat == seat { return (id, chain) }
  }

  none
}

fn find_moves(state: State, seat: SeatId, name: Name, now: Moment) -> List<Move> {
  var board = Board(state, now), loose = List<Chain>()
  for (_, chain) in state.proposed_chains() {
    if not chain.is_firm() {
      loose.push(chain)
    } else if board.steps_for(chain.moves) is some(steps) {
      board.hold(steps)
    }
  }

  first = board.first_step(seat, name) else panic("the seat and the person were checked")
  match pins.hold_chains(edit board, [first], loose).get(first.seat) {
    none => board.moves_for(board.chains[first.seat])
    some(:search_cut_short) =>
      fail error.conflict("the search ran out of work", code: "search_cut_short")
    some(_) => fail error.conflict("no chain fits beside the firm ones", code: "no_chain")
  }
}
