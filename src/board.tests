import ./worlds { book, hire, hour, seat_of, slot, week }

// Ann has a limit of two, and holds "a" and "b".
fn with_ann() -> State {
  var state = State {}
  hire(edit state, "ann", "coding", weekly_limit: 2)
  book(edit state, "a", slot("c1", 10), "coding:ann")
  book(edit state, "b", slot("c2", 11), "coding:ann")
  state
}

fn price_for_ann(at: Slot) -> Price {
  var state = with_ann()
  book(edit state, "new", at, "coding")
  board = Board(state, hour(0))
  board.price(0, seat_of(board, "new"), [])
}

test "a seat costs whatever is in its way" {
  expect price_for_ann(slot("c3", week + 10)) == :nothing(0)
  expect price_for_ann(slot("c3", 12)) == :any_seat_that_week
  expect price_for_ann(slot("c3", 11)) == :this_seat(1)
  expect price_for_ann(slot("c1", week + 10)) == :this_seat(0)
  expect price_for_ann(slot("c3", 10, hours: 2)) == :too_much
  expect price_for_ann(slot("c1", 11)) == :too_much
}

test "a candidate who was met long ago is remembered, and that seat is locked" {
  var state = with_ann()
  book(edit state, "old", slot("c9", -50 * week), "coding:ann")
  book(edit state, "unrelated", slot("c8", -51 * week), "coding:ann")
  book(edit state, "new", slot("c9", week), "coding")
  board = Board(state, hour(0))
  expect board.price(0, seat_of(board, "new"), []) == :this_seat(seat_of(board, "old"))
  expect board.places[seat_of(board, "old")].is_locked and board.places.size == 4
}

test "an offer takes up its time and a place in its week" {
  var state = with_ann()
  for id in ["x", "y"] { book(edit state, id, slot(id, week + 10), "coding") }
  book(edit state, "z", slot("z", week + 20), "coding")
  var board = Board(state, hour(0))
  board.hold([Step { person: 0, seat: seat_of(board, "x") }])
  expect board.price(0, seat_of(board, "y"), []) == :too_much
  expect board.price(0, seat_of(board, "z"), []) == :nothing(1)
  expect board.waiting_seats() == [seat_of(board, "y"), seat_of(board, "z")]
}

test "a swap within a week takes up no more of it" {
  var state = State {}
  for name in ["ann", "bo"] { hire(edit state, name, "coding", weekly_limit: 2) }
  book(edit state, "a", slot("c1", 10), "coding:ann")
  book(edit state, "x", slot("c2", 10), "coding")
  book(edit state, "y", slot("c3", 20), "coding")
  var board = Board(state, hour(0))
  board.hold([
    Step { person: 0, seat: seat_of(board, "x") },
    Step { person: 1, seat: seat_of(board, "a") },
  ])
  expect board.price(0, seat_of(board, "y"), []) == :nothing(1)
}

test "someone is available unless an absence overlaps the seat" (absences: List<(u8, u8)>) {
  var state = State {}
  hire(edit state, "ann", "coding")
  periods = absences.map(((start, hours)) => (Int(start), Int(start) + 1 + hours % 30))
  for (start, end) in periods { worlds.send_away(edit state, "ann", start, end) }
  for at in 1..100 { book(edit state, "i{at}", slot("c{at}", at), "coding") }

  board = Board(state, hour(0))
  for at in 1..100 {
    expect board.is_available(0, seat_of(board, "i{at}"))
      == not periods.any(((start, end)) => start <= at < end)
  }
}

test "the board has just the absences that overlap an upcoming seat" (
  seats: List<(u8, u8)>,
  absences: List<(u8, u8)>,
) {
  var state = State {}
  hire(edit state, "ann", "coding")
  slots = seats.map(((start, hours)) => slot("c1", Int(start) - 20, 1 + hours % 24))
  for i, at in slots { book(edit state, "i{i}", at, "coding") }
  for (start, hours) in absences {
    worlds.send_away(edit state, "ann", Int(start) - 20, Int(start) - 19 + hours % 30)
  }

  upcoming = slots.filter(at => hour(0) < at.start)
  expected =
    state.absences.all().values().filter(it => upcoming.any(at => at.overlaps(it.start, it.end)))
  expect Board(state, hour(0)).people[0].absences.map(away => away.end)
    == expected.map(it => it.end).sorted()
}
