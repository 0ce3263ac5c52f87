// Fills a seat that someone is kept from by one of their offers, by finding that offer's seat
// another chain, as the augmenting paths of a bipartite matching do.
import ./board { Board }
import ./search { Budget, Outcome }

// How far it goes to fill a seat.
pub type Reach =
  | one_replacement  // Each new chain is a direct replacement, and only one other seat gets one.
  | replacements     // That seat may take its replacement from a third, and so on.
  | chains           // The new chains may also have any number of moves.

// Holds a chain for each of `seats` that it can fill before the budget is spent, in that order. The
// chains that are `firm` stay as they are.
pub fn fill_seats(
  edit board: Board,
  seats: [Size],
  firm: Set<Size>,
  reach: Reach,
  edit budget: Budget,
) {
  // A chain that couldn't move for one seat isn't tried again for the next.
  var tried = copy firm
  for seat in seats { _ = fill(edit board, seat, reach, edit tried, edit budget) }
}

// Finds `seat` a chain, even if another seat then has to find a new one in the same way. If that
// doesn't work out for them all, every chain is left as it was.
// allow(may-not-terminate): each call adds a seat to `tried`, and recurses only on one that isn't.
fn fill(
  edit board: Board,
  seat: Size,
  reach: Reach,
  edit tried: Set<Size>,
  edit budget: Budget,
  is_rival: Bool = false,
) -> Bool {
  if budget.left <= 0 { return false }
  tried.add(seat)
  asked = match find(board, seat, reach, board.qualified_for(seat), edit budget) {
    :found(steps) => {
      board.hold(steps)
      return true
    }
    :failed(_, people) => people
  }

  if is_rival and reach is :one_replacement { return false }
  var searched = Set<Size>()
  for person in asked {
    for rival in board.people[person].offers.map(offer => offer.chain) {
      if budget.left <= 0 { return false }
      if tried.has(rival) or searched.has(rival) { continue }

      // A search for a chain covers everyone whom the rival frees, and not just this person.
      if reach is :chains { searched.add(rival) }
      rival_steps = board.release(rival)
      if find(board, seat, reach, [person], edit budget) is :found(steps) {
        board.hold(steps)
        if fill(edit board, rival, reach, edit tried, edit budget, is_rival: true) { return true }

        _ = board.release(seat)
      }

      board.hold(rival_steps)
    }
  }

  false
}

// A direct replacement has to be one of `people`.
fn find(board: Board, seat: Size, reach: Reach, people: [Size], edit budget: Budget) -> Outcome {
  match reach {
    :one_replacement | :replacements => search.find_replacement(board, seat, people, edit budget)
    :chains => search.find_chain(board, seat, edit budget)
  }
}
