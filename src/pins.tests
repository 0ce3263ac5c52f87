import ./model
import ./state { State }
import ./worlds { book, hire, hour, show_chain, slot }

// Those of `moves` that could start a chain.
fn first_steps(board: Board, moves: Str) -> List<Step> {
  worlds.steps_in(board, moves).filter_map(step => {
    board.first_step(board.places[step.seat].id, board.people[step.person].name)
  })
}

// The chain or the refusal for each of `asks`. Each of `offers` is a loose chain of one move.
fn answers_to(state: State, asks: Str, offers: Str = "", work: Int = usual_work) -> List<Text> {
  var board = Board(state, hour(0))
  loose = first_steps(board, offers).map(step => Chain { moves: board.moves_for([step]) })
  firsts = first_steps(board, asks)
  refused = hold_chains(edit board, firsts, loose, work)
  firsts.map(first => match board.chains.get(first.seat) {
    some(steps) => show_chain(board, steps)
    none => "{refused[first.seat]}"
  })
}

// To take "a", Ann has to leave "anns". "x" and "y" are empty, and at the same time.
fn with_ann_busy() -> State {
  var state = State {}
  hire(edit state, "ann", "coding design", weekly_limit: 2)
  for name in ["bo", "cy"] { hire(edit state, name, "coding") }
  book(edit state, "a", slot("c1", 10, hours: 2), "design")
  book(edit state, "anns", slot("c2", 10), "coding:ann")
  for id in ["x", "y"] { book(edit state, id, slot(id, 10), "coding") }
  state
}

test "the rest of the chain spares the loose ones if it can" {
  var state = with_ann_busy()
  expect answers_to(state, "ann>a") == ["ann>a bo>anns"]
  expect answers_to(state, "ann>a", offers: "bo>x") == ["ann>a cy>anns"]
  expect answers_to(state, "ann>a", offers: "bo>x cy>y") == ["ann>a bo>anns"]

  book(edit state, "clash", slot("c3", 11), "design")
  expect answers_to(state, "ann>a", offers: "ann>clash bo>x") == ["ann>a cy>anns"]
}

test "the named person doesn't leave a seat just to keep a loose offer" {
  var state = with_ann_busy()
  for start in [20, 30] {
    book(edit state, "at{start}", slot("c{start}", start), "design")
  }

  expect answers_to(state, "ann>at20", offers: "ann>at30") == ["ann>at20"]
}

test "a chain that has just been pinned doesn't give way to the next" {
  var state = with_ann_busy()
  book(edit state, "b", slot("c3", 10), "design")
  expect answers_to(state, "ann>a ann>b") == ["ann>a bo>anns", "no_chain"]
}

test "with no budget, only a chain of one move is found" {
  expect answers_to(with_ann_busy(), "ann>a bo>x", work: 0) == ["search_cut_short", "bo>x"]
}

test "a long search gets the work that many short ones leave" {
  var state = State {}, asks = "p0>i0"
  for i in 0..=9 {
    hire(edit state, "p{i}", "s{i} s{i + 1}")
    book(edit state, "i{i}", slot("c{i}", 10), if i == 0 { "s0" } else { "s{i}:p{i - 1}" })
  }

  for i in 0..10 {
    for name in ["busy{i}", "free{i}"] { hire(edit state, name, "t{i}") }
    book(edit state, "held{i}", slot("held{i}", 10), "t{i}:busy{i}")
    book(edit state, "empty{i}", slot("empty{i}", 10), "t{i}")
    asks.add(" busy{i}>empty{i}")
  }

  book(edit state, "loose", slot("loose", 10), "s10")
  expect answers_to(state, "p0>i0", "p9>loose", work: 100) == ["search_cut_short"]
  expect answers_to(state, asks, "p9>loose", work: 400).all(answer => answer.contains(">"))
}

test "someone gets a chain exactly when the model has one for them, and it's as short" {
  var with_swaps = 0
  for seed in u64(0)..500 {
    state = model.random_world(seed, people: 4, filled: 6, empty: 1)
    for name in state.interviewers.all().keys() {
      fewest = model.fewest_moves(state, model.seats_of(state), ("i0", 0), first: name)
      moves = answers_to(state, "{name}>i0").sum(answer => answer.count(">"))
      expect moves == (fewest else 0)
      if moves > 1 { with_swaps += 1 }
    }
  }

  expect with_swaps > 50  // The worlds are crowded enough to test something.
}

test "absences that overlap no interview change no ask, however little work there is" (seed: u64) {
  state = model.random_world(seed, people: 6, filled: 9, empty: 3)
  var with_idle = copy state
  model.add_idle_absences(edit with_idle, seed)
  for work in [0, 10, 30, 100, 300, usual_work] {
    for person in 0..6 {
      (ask, offer) = ("p{person}>i0", "p{(person + 1) % 6}>i1")
      expect answers_to(state, ask, offer, work) == answers_to(with_idle, ask, offer, work)
    }
  }
}
