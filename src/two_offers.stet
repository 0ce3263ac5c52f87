// Fills a seat that someone is kept from only by two of their offers, by handing both to others.
import ./board { Board, OfferPair, Person, Step }
import ./search { Budget }

// Looking up a pair's chains takes about as long as comparing this many seats.
const work_per_pair = 20

// Holds a chain for each of `seats` that it can fill before the budget is spent, in that order. The
// chains that are `firm` stay as they are.
pub fn fill_seats(edit board: Board, seats: [Size], firm: Set<Size>, edit budget: Budget) {
  // These chains had nobody else to go to, so they aren't tried again for the next seat.
  var stuck = Set<Size>()
  for seat in seats {
    if budget.left <= 0 { return }
    fill(edit board, seat, firm, edit stuck, edit budget)
  }
}

fn fill(
  edit board: Board,
  seat: Size,
  firm: Set<Size>,
  edit stuck: Set<Size>,
  edit budget: Budget,
) {
  for person in copy board.qualified_for(seat) {
    Person { held, offers, .. } = board.people[person]
    budget.left -= 1
    if offers.size < 2 { continue }

    budget.left -= held.size + offers.size
    for pair in board.pairs_in_the_way(person, seat) {
      budget.left -= work_per_pair
      if budget.left <= 0 { return }
      if pair.any(offer => firm.has(offer.chain)) { continue }
      if make_way(edit board, Step { person, seat }, pair, edit stuck, edit budget) { return }
    }
  }
}

// Holds `step`, and a new chain in place of each that has one of `pair`. If that doesn't work out
// for them all, every chain is left as it was.
fn make_way(
  edit board: Board,
  step: Step,
  pair: OfferPair,
  edit stuck: Set<Size>,
  edit budget: Budget,
) -> Bool {
  // Ending a longer chain frees other people too, who may then have room for a stuck one.
  frees_nobody_else = pair.all(offer => board.chains[offer.chain].size == 1)
  if frees_nobody_else and pair.any(offer => stuck.has(offer.chain)) { return false }

  // One chain may have both offers.
  earlier = Set.of(pair.map(offer => offer.chain)).keys().map(chain => board.release(chain))
  budget.left -= earlier.sum(steps => steps.size * steps.size)
  rivals = earlier.map(steps => up_to_offer(steps, pair))
  if board.fits([step]) {
    board.hold([step])
    match rivals.first_where(
      steps => search.find_ending(board, steps, Set(), edit budget) is none
    ) {
      some(steps) => if frees_nobody_else { stuck.add(steps[0].seat) }
      none => if hold_endings(edit board, rivals, edit budget) { return true }
    }

    _ = board.release(step.seat)
  }

  for steps in earlier { board.hold(steps) }
  false
}

// A chain's steps as far as the first that's one of `pair`.
fn up_to_offer(steps: [Step], pair: OfferPair) -> List<Step> {
  at = steps.find_where(step => pair.any(offer => offer.seat == step.seat))
    else panic("an offer is a step of its chain")
  copy steps[..at + 1]
}

// Holds an ending for each of `rivals`, or for none. One's first choice may be the only person whom
// the next can have, so its others are tried too.
// allow(may-not-terminate): each call has one rival fewer.
fn hold_endings(edit board: Board, rivals: [List<Step>], edit budget: Budget) -> Bool {
  steps = rivals.first() else return true
  var rejected = Set<Step>()
  while search.find_ending(board, steps, rejected, edit budget) is some(ending) {
    board.hold(ending)
    if hold_endings(edit board, rivals[1..], edit budget) { return true }
    _ = board.release(ending[0].seat)
    rejected.add(ending[ending.size - 1])
  }

  false
}
