import random
import ./model
import ./schedule { Slot, WeeklyLimit }
import ./state { State }
import ./worlds { book, hire, hour, show_chain, slot }

fn planned(state: State) -> Board {
  var board = Board(state, hour(0))
  _ = plan(edit board, Set())
  board
}

fn chains_on(board: Board) -> List<Text> {
  board.chains.values().map(steps => show_chain(board, steps)).sorted()
}

// Ann is the first choice for "a", and the only one for "b".
fn with_two_seats_for_ann() -> State {
  var state = State {}
  hire(edit state, "ann", "coding design", weekly_limit: 1)
  hire(edit state, "bo", "coding")
  book(edit state, "a", slot("c1", 10), "coding")
  book(edit state, "b", slot("c2", 20), "design")
  state
}

test "an early seat doesn't keep the only person who can fill a later one" {
  expect chains_on(planned(with_two_seats_for_ann())) == ["ann>b", "bo>a"]
}

test "a firm chain isn't rerouted" {
  var board = Board(with_two_seats_for_ann(), hour(0))
  board.hold([Step { person: 0, seat: 0 }])
  expect plan(edit board, Set.of([0])).entry_list().map(it => (it.key, it.value))
    == [(1, Reason.no_chain)]
  expect chains_on(board) == ["ann>a"]
}

test "with no budget, direct replacements are still found, for the soonest seats" {
  var state = State {}
  hire(edit state, "ann", "coding", weekly_limit: 2)
  for start in [30, 10, 20] {
    book(edit state, "at{start}", slot("c{start}", start), "coding")
  }

  var board = Board(state, hour(0))
  expect plan(edit board, Set(), work: 0).values() == [Reason.search_cut_short]
  expect chains_on(board) == ["ann>at10", "ann>at20"]
}

test "an interview in focus gets a chain that its share of the budget is too small for" {
  var state = State {}
  for i in 0..=5 { hire(edit state, "p{i}", "s{i} s{i + 1}") }
  for i in 1..=5 { book(edit state, "i{i}", slot("c{i}", 10), "s{i}:p{i - 1}") }
  for id in ["a", "b", "c"] { book(edit state, id, slot(id, 10), "s0") }

  var even = Board(state, hour(0)), focused = Board(state, hour(0))
  expect plan(edit even, Set(), work: 60).size == 3
  _ = plan(edit focused, Set(), focus: "b", work: 60)
  expect chains_on(focused) == ["p0>b p1>i1 p2>i2 p3>i3 p4>i4 p5>i5"]
}

test "one seat gets a chain exactly when the model has one, and it's as short" {
  var with_swaps = 0
  for seed in u64(0)..1_500 {
    state = model.random_world(seed, people: 4, filled: 6, empty: 1)
    fewest = model.fewest_moves(state, model.seats_of(state), ("i0", 0))
    expect planned(state).chains.values().first()?.size == fewest
    if (fewest else 0) > 1 { with_swaps += 1 }
  }

  expect with_swaps > 100  // The worlds are crowded enough to test something.
}

test "any of the chains can be committed without the others" (seed: u64) {
  state = model.random_world(seed, people: 6, filled: 9, empty: 5)
  var board = Board(state, hour(0))
  unfilled = plan(edit board, Set())
  chains = board.chains.values()
  expect chains.size + unfilled.size == 5

  for chosen in 0..1 << chains.size {
    var seats = model.seats_of(state)
    for position, steps in chains {
      if ((chosen >> position) & 1) == 0 { continue }
      for step in steps {
        id = board.places[step.seat].id
        expect seats[id] == state.seats.get(id) and seats[id].slot.start > hour(0)
        model.set_holder(edit seats, id, board.people[step.person].name)
      }
    }

    expect model.is_proper(state, seats)
  }
}

test "absences that overlap no interview change no plan, however little work there is" (seed: u64) {
  state = model.random_world(seed, people: 6, filled: 9, empty: 5)
  var with_idle = copy state
  model.add_idle_absences(edit with_idle, seed)
  for work in [0, 10, 30, 100, 300, 1_000, usual_work] {
    for focus in [none, some("i0")] {
      var board = Board(state, hour(0)), other = Board(with_idle, hour(0))
      expect plan(edit board, Set(), focus, work) == plan(edit other, Set(), focus, work)
      expect chains_on(board) == chains_on(other)
    }
  }
}

// The most seats from `seat` on that can each get a different one of the people who are `able`.
fn best_matching(able: [List<Int>], seat: Int = 0, busy: List<Int> = []) -> Int {
  if seat == able.size { return 0 }
  var best = best_matching(able, seat + 1, busy)
  for person in able[seat] {
    if not busy.has(person) {
      best = max(best, 1 + best_matching(able, seat + 1, busy + [person]))
    }
  }

  best
}

// Adds six empty seats at one time, and six people who can each take some. Returns how many of the
// seats can be filled.
fn add_rush_hour(edit state: State, edit rng: random.Rng, start: Int) -> Int {
  able = List.filled_by(6, _ => [0, 1, 2, 3, 4, 5].filter(_ => rng.below(3) == 0))
  for person in 0..6 {
    skills = [0, 1, 2, 3, 4, 5].filter(seat => able[seat].has(person)).map(seat => "s{seat}")
    hire(edit state, "p{person}", skills.join(" "))
  }

  for seat in 0..6 {
    book(edit state, "i{seat}", slot("c{seat}", start), "s{seat}")
  }

  best_matching(able)
}

test "seats at the same time are filled as fully as they can be" (seed: u64) {
  var rng = random.new(seed), state = State {}
  most = add_rush_hour(edit state, edit rng, 10)
  expect planned(state).chains.size == most
}

// Adds a team whose weeks are full, so that a search through their seats is long and finds nothing.
fn add_full_team(edit state: State, size: Int, skills: Str) {
  for person in 0..size {
    name = "t{person}"
    hire(edit state, name, "team {skills}", weekly_limit: 5)
    for day in 0..5 {
      id = "{name}-{day}"
      book(edit state, id, slot(id, 24 * day + 11 + person % 8), "team:{name}")
    }
  }
}

fn send_a_dozen_away(edit state: State) {
  for person in 0..12 { worlds.send_away(edit state, "t{person}", 0, worlds.week) }
}

test "when a dozen leave a full team, a seat that Bo could fill doesn't keep its only stand-in" {
  var state = State {}
  hire(edit state, "ann", "coding team", weekly_limit: 1)
  hire(edit state, "bo", "coding")
  book(edit state, "a", slot("c1", 10), "coding")
  add_full_team(edit state, 50, "")
  send_a_dozen_away(edit state)
  expect chains_on(planned(state)) == ["ann>t0-0", "bo>a"]
}

test "seats that can't be filled don't use up the rerouting for an interview in focus" {
  var state = State {}
  add_full_team(edit state, each(24..30), "")
  send_a_dozen_away(edit state)
  hire(edit state, "spare", "team", weekly_limit: 10)

  // Only Ann can fill "b". Bo can free her from "a", if Cy takes over from him.
  hire(edit state, "ann", "coding design", weekly_limit: 1)
  hire(edit state, "bo", "coding systems", weekly_limit: 1)
  hire(edit state, "cy", "systems")
  book(edit state, "a", slot("c1", 130), "coding")
  book(edit state, "b", slot("c2", 131), "design")
  book(edit state, "c", slot("c3", 132), "systems:bo")

  var board = Board(state, hour(0))
  _ = plan(edit board, Set(), focus: "b")
  expect chains_on(board).first_items(2) == ["ann>b", "bo>a cy>c"]
}

test "no number of colleagues who have no room costs a seat" (seed: u64) {
  var rng = random.new(seed), state = State {}
  start = 1 + rng.below(160)
  most = add_rush_hour(edit state, edit rng, start)
  add_full_team(edit state, 12 + rng.below(100), "s0 s1 s2 s3 s4 s5")
  send_a_dozen_away(edit state)
  expect planned(state).chains.size == most
}

test "if moving one offer fills a seat, the others stay as they are" {
  var state = State {}
  for name in ["p1", "p2", "p3"] { hire(edit state, name, "design", weekly_limit: 1) }
  hire(edit state, "p4", "coding design", weekly_limit: 1)
  hire(edit state, "p5", "coding")
  book(edit state, "a", slot("c0", 10), "coding")
  for i in 1..=4 { book(edit state, "i{i}", slot("c{i}", 10 + i), "design") }
  expect chains_on(planned(state)) == ["p1>i1", "p2>i2", "p3>i3", "p4>i4", "p5>a"]
}

// Plans with `offers` already made. Each is a chain that isn't firm, written as "ann>a bo>b".
fn planned_after(state: State, offers: [Str], focus: Str? = none, work: Int = usual_work) -> Board {
  var board = Board(state, hour(0))
  for offer in offers {
    steps = worlds.steps_in(board, offer)
    expect board.fits(steps)
    board.hold(steps)
  }

  _ = plan(edit board, Set(), focus, work)
  board
}

// Only Ann can fill "long", which lasts from hour 130 to hour 133. Ann or Bo could take "a".
fn with_a_long_seat(a: Slot = slot("c1", 130), anns_limit: WeeklyLimit = 5) -> State {
  var state = State {}
  hire(edit state, "ann", "coding design systems", anns_limit)
  hire(edit state, "bo", "coding systems")
  book(edit state, "long", slot("c0", 130, hours: 3), "design")
  book(edit state, "a", a, "coding")
  state
}

test "an offer is in the way by its time, by its candidate, or by filling up the week" {
  (b, limit) = each((slot("c2", 131), 5), (slot("c2", 20), 1))
  var state = with_a_long_seat(slot("c0", 300), WeeklyLimit(limit))
  book(edit state, "b", b, "coding")
  expect chains_on(planned_after(state, ["ann>a", "ann>b"])) == ["ann>long", "bo>a", "bo>b"]
}

test "one of two offers doesn't go to the only person who can take the other" {
  var state = with_a_long_seat()
  hire(edit state, "bo", "coding systems", weekly_limit: 1)
  hire(edit state, "cy", "coding")
  book(edit state, "b", slot("c2", 131), "systems")
  offers = each(["ann>a", "ann>b"], ["ann>b", "ann>a"])
  expect chains_on(planned_after(state, offers)) == ["ann>long", "bo>b", "cy>a"]
}

test "an offer that's a later move is handed over, and the earlier moves are offered again" {
  var state = with_a_long_seat()
  hire(edit state, "eve", "coding ml")
  book(edit state, "eves", slot("c2", 131), "coding:eve")
  book(edit state, "ml", slot("c3", 131), "ml")
  expect chains_on(planned_after(state, ["ann>a", "eve>ml ann>eves"]))
    == ["ann>long", "bo>a", "eve>ml bo>eves"]
}

test "three offers that are in the way stay as they are" {
  var state = with_a_long_seat()
  book(edit state, "b", slot("c2", 131), "coding")
  book(edit state, "c", slot("c3", 132), "coding")
  offers = ["ann>a", "ann>b", "ann>c"]
  expect chains_on(planned_after(state, offers)).join(" ") == offers.join(" ")
}

test "two offers move together or not at all, wherever the work runs out" {
  var state = with_a_long_seat()
  book(edit state, "b", slot("c2", 131), "coding")
  outcomes = List.filled_by(100, work => {
    chains_on(planned_after(state, ["ann>a", "ann>b"], work: work)).join(" ")
  })

  expect Set.of(outcomes).keys() == ["ann>a ann>b", "ann>long bo>a bo>b"]
}

test "two offers move though many sooner seats can't be filled, or else once it's in focus" {
  var state = with_a_long_seat()
  book(edit state, "b", slot("c2", 131), "coding")
  add_full_team(edit state, 100, "design")
  send_a_dozen_away(edit state)
  offers = ["ann>a", "ann>b"]
  expect chains_on(planned_after(state, offers)).has("ann>long")
  expect not chains_on(planned_after(state, offers, work: 1_000)).has("ann>long")
  expect chains_on(planned_after(state, offers, focus: "long", work: 1_000)).has("ann>long")
}
