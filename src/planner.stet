// Finds chains for all of the empty seats together.
import ./board { Board, Step }
import ./chain { Reason }
import ./one_offer { Reach }
import ./search { Budget }
import ./two_offers

// Planning runs inside a change, which other writers wait for, so its work is bounded. The search
// for chains gets this much, and each of the `stages` of rerouting gets as much again.
pub const usual_work = 10_000_000

// Holds a chain on the board for each seat that it can fill, and returns the others' reasons. It
// may reroute the chains that are already held, apart from those that are `firm`. The seats of
// the interview `focus` get a whole search budget to themselves, and are rerouted first.
pub fn plan(
  edit board: Board,
  firm: Set<Size>,
  focus: Str? = none,
  work: Int = usual_work,
) -> Map<Size, Reason> {
  returns = possible_returns(board, firm)
  offer_seats_back(edit board, returns)

  // Direct replacements go first, since they disturb the fewest people and need no budget.
  var unfilled = Map<Size, Reason>()
  for seat in board.waiting_seats() { _ = fill(edit board, seat, edit unfilled, 0) }

  in_focus = board.waiting_seats().filter(seat => focus == board.places[seat].id.0)
  search_on(edit board, in_focus, edit unfilled, work)
  search_on(edit board, board.waiting_seats(), edit unfilled, work)
  reroute(edit board, unfilled, firm, returns, in_focus, work)
  unfilled.retain((seat, _) => not board.chains.has(seat))
  unfilled
}

// A step for each empty seat whose former holder is qualified and available for it again.
fn possible_returns(board: Board, firm: Set<Size>) -> List<Step> {
  var returns = List<Step>()
  for seat in board.waiting_seats() + board.chains.keys().filter(seat => not firm.has(seat)) {
    person = board.former_holder(seat) else continue
    if board.is_available(person, seat) and board.qualified_for(seat).has(person) {
      returns.push(Step { person, seat })
    }
  }

  returns
}

// If someone who dropped out has room for their seat after all, nobody else needs to move for it.
// That frees those who were asked instead, who may then have room for their own.
fn offer_seats_back(edit board: Board, returns: [Step]) {
  loop {
    var has_changed = false
    for step in returns {
      if offer_back(edit board, step) { has_changed = true }
    }

    if not has_changed { return }
  }
}

// Returns whether it changed the board.
fn offer_back(edit board: Board, step: Step) -> Bool {
  if board.chains.get(step.seat) is some([only]) and only == step { return false }

  earlier = if board.chains.has(step.seat) { some(board.release(step.seat)) } else { none }
  if board.price(step.person, step.seat, []) is :nothing(_) {
    board.hold([step])
    return true
  }

  if earlier is some(steps) { board.hold(steps) }
  false
}

// Searches again for the seats whose search was cut short. Each gets an even share of the work
// that's left, so that a hopeless one can't use it all.
fn search_on(edit board: Board, among: [Size], edit unfilled: Map<Size, Reason>, work: Int) {
  seats = among.filter(seat => unfilled.get(seat) == :search_cut_short)
  var left = work
  for done, seat in seats {
    if left <= 0 { return }
    left -= fill(edit board, seat, edit unfilled, left / (seats.size - done))
  }
}

// Holds a chain for `seat`, or records why there's none. Returns the work that it took.
fn fill(edit board: Board, seat: Size, edit unfilled: Map<Size, Reason>, work: Int) -> Int {
  var budget = Budget { left: work }
  match search.find_chain(board, seat, edit budget) {
    :found(steps) => {
      board.hold(steps)
      _ = unfilled.swap_remove(seat)
    }
    :failed(reason, _) => unfilled[seat] = reason
  }

  work - budget.left
}

// How many of someone's offers are moved out of their way.
type Stage = one_offer(Reach) | two_offers

// Rerouting tries these in order, so that it disturbs as little as it can.
const stages: List<Stage> = [
  :one_offer(:one_replacement),
  :one_offer(:replacements),
  :one_offer(:chains),
  :two_offers,
]

// A search that was cut short by itself would only use up the budget for chains.
table is_worth_trying(stage: Stage, reason: Reason) -> Bool {
  _                   | :nobody_qualified or :nobody_available => false
  :one_offer(:chains) | :search_cut_short                      => false
  _                   | _                                      => true
}

// An early chain may have taken the only person who can fill a later seat, though it had another
// choice. This undoes such choices. Once a stage has filled any seats, it starts again from the
// first. Each stage has `work` to itself, which has to last through all of those passes.
fn reroute(
  edit board: Board,
  reasons: Map<Size, Reason>,
  firm: Set<Size>,
  returns: [Step],
  in_focus: [Size],
  work: Int,
) {
  var budgets = stages.map(_ => Budget { left: work })
  loop {
    filled = board.chains.size
    waiting = board.waiting_seats().sorted_by(seat => not in_focus.has(seat))
    for i, stage in stages {
      seats = waiting.filter(seat => is_worth_trying(stage, reasons[seat]))
      match stage {
        :one_offer(reach) => one_offer.fill_seats(edit board, seats, firm, reach, edit budgets[i])
        :two_offers => two_offers.fill_seats(edit board, seats, firm, edit budgets[i])
      }

      if board.chains.size > filled { break }
    }

    if board.chains.size == filled { return }

    // A chain that has moved may have been in the way of someone's old seat.
    offer_seats_back(edit board, returns)
  }
}
