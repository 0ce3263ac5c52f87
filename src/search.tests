import ./state { State }
import ./worlds { book, hire, hour, send_away, show_chain, slot, week }
import ./schedule

// The chain for the first empty seat, or the reason that there's none.
fn chain_in(state: State, work: Int = 1_000_000) -> Text {
  board = Board(state, hour(0))
  var budget = Budget { left: work }
  match find_chain(board, board.waiting_seats()[0], edit budget) {
    :found(steps) => show_chain(board, steps)
    :failed(reason, _) => "{reason}"
  }
}

test "a direct replacement is the least busy of those who are qualified and there" {
  var state = State {}
  for name in ["ann", "bo", "cy"] { hire(edit state, name, "coding") }
  hire(edit state, "al", "design")
  book(edit state, "busy", slot("c1", 20), "coding:ann")
  book(edit state, "empty", slot("c2", 10), "coding")
  expect chain_in(state) == "bo>empty"

  send_away(edit state, "bo", 0, 11)
  expect chain_in(state) == "cy>empty"
}

test "someone who dropped out and is back is asked first" {
  var state = State {}
  for name in ["ann", "bo"] { hire(edit state, name, "coding") }
  book(edit state, "a", slot("c1", 10), "coding:bo")
  book(edit state, "b", slot("c2", 20), "coding:bo")
  send_away(edit state, "bo", 10, 11)
  state.absences.clear()
  expect chain_in(state) == "bo>a"
}

test "a swap frees someone from a clash, from their limit or from the same candidate" {
  var state = State {}
  (taken, limit) = each((slot("c2", 10), 5), (slot("c2", 30), 1), (slot("c1", week), 5))
  hire(edit state, "ann", "coding design", schedule.WeeklyLimit(limit))
  hire(edit state, "bo", "coding")
  book(edit state, "empty", slot("c1", 10), "design")
  book(edit state, "other", taken, "coding:ann")
  expect chain_in(state) == "ann>empty bo>other"
  expect chain_in(state, work: 0) == "search_cut_short"
}

test "someone can move along their own panel" {
  var state = State {}
  hire(edit state, "ann", "coding design")
  hire(edit state, "bo", "coding")
  book(edit state, "a", slot("c1", 10), "design coding:ann")
  expect chain_in(state) == "ann>a bo>a"
}

test "someone can move twice in a chain" {
  var state = State {}
  hire(edit state, "ann", "coding design systems")
  hire(edit state, "bo", "coding systems")
  book(edit state, "empty", slot("c1", 10), "design")
  book(edit state, "a", slot("c1", 12), "coding:ann")
  book(edit state, "b", slot("c2", 12), "systems:bo")
  expect chain_in(state) == "ann>empty bo>a ann>b"
}

test "a chain can be long" {
  var state = State {}
  for i in 0..=40 { hire(edit state, "p{i}", "s{i} s{i + 1}") }
  for i in 0..=40 {
    book(edit state, "i{i}", slot("c{i}", 10), if i == 0 { "s0" } else { "s{i}:p{i - 1}" })
  }

  expect chain_in(state) == List.filled_by(41, i => "p{i}>i{i}").join(" ")
}

test "a seat with no chain has a reason" {
  var state = State {}
  book(edit state, "empty", slot("c1", 10), "coding")
  expect chain_in(state) == "nobody_qualified"

  hire(edit state, "ann", "coding")
  send_away(edit state, "ann", 5, 20)
  expect chain_in(state) == "nobody_available"

  // Bo's interview has begun, so Cy can't free him.
  hire(edit state, "bo", "coding design", weekly_limit: 1)
  hire(edit state, "cy", "design")
  book(edit state, "begun", slot("c2", 0), "design:bo")
  expect chain_in(state) == "no_chain"
}
