// Finds chains for all of the empty seats together.
import ./board { Board, Step }
import ./chain { Reason }
import ./search { Budget, Outcome }
import ./two_offers

// Planning runs inside a change, which other writers wait for, so its work is bounded. The search
// for chains gets this much. Each `Reach` of rerouting gets as much again, as does moving two
// offers at once.
pub const usual_work = 10_000_000

// Holds a chain on the board for each seat that it can fill, and returns the others' reasons. It
// may reroute the chains that are already held, apart from those that are `firm`. The seats of
// the interview `focus` get a whole search budget to themselves, and are rerouted first.
pub fn plan(
  edit board: Board,
  firm: Set<Size>,
  focus: Str? = none,
  work: Int = usual_work,
) -> Map<Size, Reason> {
  returns = possible_returns(board, firm)
  offer_seats_back(edit board, returns)

  // Direct replacements go first, since they disturb the fewest people and need no budget.
  var unfilled = Map<Size, Reason>()
  for seat in board.waiting_seats() { _ = fill(edit board, seat, edit unfilled, 0) }

  in_focus = board.waiting_seats().filter(seat => focus == board.places[seat].id.0)
  search_on(edit board, in_focus, edit unfilled, work)
  search_on(edit board, board.waiting_seats(), edit unfilled, work)
  reroute(edit board, edit unfilled, firm, returns, in_focus, work)
  unfilled
}

// A step for each empty seat whose former holder is qualified and available for it again.
fn possible_returns(board: Board, firm: Set<Size>) -> List<Step> {
  var returns = List<Step>()
  for seat in board.waiting_seats() + board.chains.keys().filter(seat => not firm.has(seat)) {
    person = board.former_holder(seat) else continue
    if board.is_available(person, seat) and board.qualified_for(seat).has(person) {
      returns.push(Step { person, seat })
    }
  }

  returns
}

// If someone who dropped out has room for their seat after all, nobody else needs to move for it.
// That frees those who were asked instead, who may then have room for their own.
fn offer_seats_back(edit board: Board, returns: [Step]) {
  loop {
    var has_changed = false
    for step in returns {
      if offer_back(edit board, step) { has_changed = true }
    }

    if not has_changed { return }
  }
}

// Returns whether it changed the board.
fn offer_back(edit board: Board, step: Step) -> Bool {
  if board.chains.get(step.seat) is some([only]) and only == step { return false }

  earlier = if board.chains.has(step.seat) { some(board.release(step.seat)) } else { none }
  if board.price(step.person, step.seat, []) is :nothing(_) {
    board.hold([step])
    return true
  }

  if earlier is some(steps) { board.hold(steps) }
  false
}

// Searches again for the seats whose search was cut short. Each gets an even share of the work
// that's left, so that a hopeless one can't use it all.
fn search_on(edit board: Board, among: [Size], edit unfilled: Map<Size, Reason>, work: Int) {
  seats = among.filter(seat => unfilled.get(seat) == :search_cut_short)
  var left = work
  for done, seat in seats {
    if left <= 0 { return }
    left -= fill(edit board, seat, edit unfilled, left / (seats.size - done))
  }
}

// Holds a chain for `seat`, or records why there's none. Returns the work that it took.
fn fill(edit board: Board, seat: Size, edit unfilled: Map<Size, Reason>, work: Int) -> Int {
  var budget = Budget { left: work }
  match search.find_chain(board, seat, edit budget) {
    :found(steps) => {
      board.hold(steps)
      _ = unfilled.swap_remove(seat)
    }
    :failed(reason, _) => unfilled[seat] = reason
  }

  work - budget.left
}

// How far rerouting goes, cheapest first. The first two use only direct replacements, and the very
// first disturbs only one other chain.
type Reach = one_replacement | replacements | chains

// A search that was cut short by itself would only use up the budget for chains.
table is_worth_trying(reach: Reach, reason: Reason) -> Bool {
  _       | :nobody_qualified or :nobody_available => false
  :chains | :search_cut_short                      => false
  _       | _                                      => true
}

// An early chain may have taken the only person who can fill a later seat, though it had another
// choice. This undoes such choices, as the augmenting paths of a bipartite matching do.
fn reroute(
  edit board: Board,
  edit unfilled: Map<Size, Reason>,
  firm: Set<Size>,
  returns: [Step],
  in_focus: [Size],
  work: Int,
) {
  var budgets = Reach.all.map(_ => Budget { left: work }), for_two_offers = Budget { left: work }
  loop {
    count = unfilled.size
    seats = board.waiting_seats().sorted_by(seat => not in_focus.has(seat))
    for reach in Reach.all {
      // A chain that couldn't move for one seat isn't tried for the next, until the next pass.
      var tried = copy firm
      for seat in seats.filter(seat => is_worth_trying(reach, unfilled[seat])) {
        if fill_by_rerouting(edit board, seat, reach, edit tried, edit budgets[Int(reach)]) {
          _ = unfilled.swap_remove(seat)
        }
      }

      if unfilled.size < count { break }
    }

    // This comes last, since it always ends two offers.
    if unfilled.size == count {
      seats_left = seats.filter(seat => is_worth_trying(:replacements, unfilled[seat]))
      two_offers.fill_seats(edit board, seats_left, firm, edit for_two_offers)
      unfilled.retain((seat, _) => not board.chains.has(seat))
    }

    if unfilled.size == count { return }

    // A chain that has moved may have been in the way of someone's old seat.
    offer_seats_back(edit board, returns)
    unfilled.retain((seat, _) => not board.chains.has(seat))
  }
}

// Finds `seat` a chain, even if another seat then has to find a new one in the same way. If that
// doesn't work out for them all, every chain is left as it was.
// allow(may-not-terminate): each call adds a seat to `tried`, and recurses only on one that isn't.
fn fill_by_rerouting(
  edit board: Board,
  seat: Size,
  reach: Reach,
  edit tried: Set<Size>,
  edit budget: Budget,
  is_rival: Bool = false,
) -> Bool {
  if budget.left <= 0 { return false }
  tried.add(seat)
  asked = match find(board, seat, reach, board.qualified_for(seat), edit budget) {
    :found(steps) => {
      board.hold(steps)
      return true
    }
    :failed(_, people) => people
  }

  if is_rival and reach is :one_replacement { return false }
  var searched = Set<Size>()
  for person in asked {
    for rival in board.people[person].offers.map(offer => offer.chain) {
      if budget.left <= 0 { return false }
      if tried.has(rival) or searched.has(rival) { continue }

      // A search for a chain covers everyone whom the rival frees, and not just this person.
      if reach is :chains { searched.add(rival) }
      rival_steps = board.release(rival)
      if find(board, seat, reach, [person], edit budget) is :found(steps) {
        board.hold(steps)
        if fill_by_rerouting(edit board, rival, reach, edit tried, edit budget, is_rival: true) {
          return true
        }

        _ = board.release(seat)
      }

      board.hold(rival_steps)
    }
  }

  false
}

// A direct replacement has to be one of `people`.
fn find(board: Board, seat: Size, reach: Reach, people: [Size], edit budget: Budget) -> Outcome {
  match reach {
    :one_replacement | :replacements => search.find_replacement(board, seat, people, edit budget)
    :chains => search.find_chain(board, seat, edit budget)
  }
}
