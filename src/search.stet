// Finds the shortest chain that fills one empty seat.
//
// The search is breadth first, over seats. From an empty seat it goes to each seat that someone
// could give up in order to take it, and it ends at one that someone can take for nothing.
import ./board { Board, Person, Price, Step }
import ./chain { Reason }

// `asked` is the people who were considered for any seat on the way.
pub type Outcome = found(List<Step>) | failed(reason: Reason, asked: List<Size>)

// How much work may still be done, counted roughly in the seats that are compared.
pub data Budget { left: Int }

// What someone can take depends on their earlier moves, so a second route to a seat may work where
// the first didn't. Routes multiply quickly, so past this many, each seat gets only its first.
const max_exhaustive_routes = 500

// A way to leave `seat` as the only empty one. Its holder, `mover`, takes the seat that an earlier
// `route` left empty.
data Route { seat: Size, link: Link? }
data Link { route: Size, mover: Size }

// It always looks for a direct replacement, even if the budget is spent.
pub fn find_chain(board: Board, empty_seat: Size, edit budget: Budget) -> Outcome {
  find_chain_by(board, empty_seat, board.qualified_for(empty_seat), edit budget)
}

// The first move has to be by one of `qualified`.
pub fn find_chain_by(
  board: Board,
  empty_seat: Size,
  qualified: [Size],
  edit budget: Budget,
) -> Outcome {
  var routes: List<Route> = [Route { seat: empty_seat, link: none }]
  var is_reached = List.filled(board.places.size, false)
  var was_asked = List.filled(board.people.size, false), asked = List<Size>()
  var next = 0
  while next < routes.size {
    seat = routes[next].seat
    var steps = steps_of(routes, next)
    people = if next == 0 { qualified } else { board.qualified_for(seat) }
    options = options_for(board, seat, people, steps, edit budget)
    if best_free(board, seat, options) is some(person) {
      steps.push(Step { person, seat })
      return :found(steps)
    }

    if next == 0 and options.is_empty() {
      is_anyone_qualified = not board.qualified_for(seat).is_empty()
      return :failed(if is_anyone_qualified { :nobody_available } else { :nobody_qualified }, [])
    }

    if budget.left <= 0 { return :failed(:search_cut_short, asked) }
    for option in options {
      if not replace(edit was_asked[option.person], true) { asked.push(option.person) }
      for given_up in seats_to_give_up(board, option, seat) {
        if board.places[given_up].is_locked or steps.any(step => step.seat == given_up) { continue }
        if replace(edit is_reached[given_up], true) and routes.size >= max_exhaustive_routes {
          continue
        }

        routes.push(Route { seat: given_up, link: Link { route: next, mover: option.person } })
      }
    }

    next += 1
  }

  :failed(:no_chain, asked)
}

// Looks only for a chain of one move, by one of `qualified`.
pub fn find_replacement(
  board: Board,
  seat: Size,
  qualified: [Size],
  edit budget: Budget,
) -> Outcome {
  options = options_for(board, seat, qualified, [], edit budget)
  match best_free(board, seat, options) {
    some(person) => :found([Step { person, seat }])
    none => :failed(:no_chain, options.map(option => option.person))
  }
}

// Looks for a chain that follows `steps` until someone can take the next one's seat for nothing,
// and ends there. Its last step isn't one of `rejected`.
pub fn find_ending(
  board: Board,
  steps: [Step],
  rejected: Set<Step>,
  edit budget: Budget,
) -> List<Step>? {
  for done, Step { seat, .. } in steps {
    if budget.left <= 0 { return none }
    people = board.qualified_for(seat).filter(person => not rejected.has(Step { person, seat }))
    options = options_for(board, seat, people, steps[..done], edit budget)
    person = best_free(board, seat, options) else continue

    // An earlier step may have relied on a later one, which frees the same person from another
    // seat.
    ending = steps[..done] + [Step { person, seat }]
    if board.fits(ending) { return ending }
  }

  none
}

fn steps_of(routes: [Route], last: Size) -> List<Step> {
  var steps = List<Step>(), at = last
  while routes[at].link is some(link) {
    steps.push(Step { person: link.mover, seat: routes[link.route].seat })
    at = link.route
  }

  steps.reversed()
}

data Option { person: Size, price: Price }

// Each of `qualified` who is available for `seat`, with what it would cost them.
fn options_for(
  board: Board,
  seat: Size,
  qualified: [Size],
  steps: [Step],
  edit budget: Budget,
) -> List<Option> {
  var options = List<Option>()
  for person in qualified {
    // An absence is found by binary search.
    Person { absences, held, offers, .. } = board.people[person]
    budget.left -= absences.size.bit_width() + (1 + held.size + offers.size) * (1 + steps.size)
    if board.is_available(person, seat) {
      options.push(Option { person, price: board.price(person, seat, steps) })
    }
  }

  options
}

// Of those who can take `seat` for nothing, picks whoever had it before, or else the least busy.
fn best_free(board: Board, seat: Size, options: [Option]) -> Size? {
  former_holder = board.former_holder(seat)
  var best: (Int, Size)? = none
  for option in options {
    :nothing(load) = option.price else continue
    if former_holder == option.person { return option.person }

    if best is not some((least, _)) or load < least { best = (load, option.person) }
  }

  best?.1
}

fn seats_to_give_up(board: Board, option: Option, seat: Size) -> List<Size> {
  match option.price {
    :this_seat(held) => [held]
    :any_seat_that_week => board.people[option.person].held.filter(
      held => board.span(held).week == board.span(seat).week
    )
    :nothing(_) | :too_much => []
  }
}
