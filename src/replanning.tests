import server/saved_state
import ./model
import ./schedule { SeatId }
import ./worlds { book, hire, hour, send_away, slot }

fn replan_at(edit state: State, now: Int = 0) {
  // Two fakes with the same time make the same ids.
  var tx = saved_state.fake_tx("", hour(now) + 1ms * state.chains.size())
  replan(edit state, edit tx)
}

fn proposed(state: State) -> List<Text> {
  state.proposed_chains()
    .map(((_, chain)) => chain.moves.map(move => "{move.interviewer}>{move.seat.0}").join(" "))
}

// Only Ann can fill "late", and she has to leave "early" for it.
fn with_a_swap() -> State {
  var state = State {}
  hire(edit state, "ann", "coding design", weekly_limit: 1)
  for name in ["bo", "cy"] { hire(edit state, name, "coding") }
  book(edit state, "early", slot("c1", 10), "coding:ann")
  book(edit state, "late", slot("c2", 20), "design")
  replan_at(edit state)
  expect proposed(state) == ["ann>late bo>early"]
  state
}

test "planning again changes nothing" (seed: u64) {
  var state = model.random_world(seed, people: 6, filled: 9, empty: 5)
  replan_at(edit state)
  (chains, unfilled) = (state.chains.all().to_list(), state.unfilled.all().keys())
  expect chains.size + unfilled.size == 5

  replan_at(edit state)
  expect state.chains.all().to_list() == chains and state.unfilled.all().keys() == unfilled
}

test "a chain is worked out again when someone in it becomes absent, busy or unqualified" {
  var state = with_a_swap()
  match each(0..3) {
    0 => send_away(edit state, "bo", 0, 11)
    1 => book(edit state, "new", slot("c3", 10), "coding:bo")
    else => hire(edit state, "bo", "")
  }

  replan_at(edit state)
  expect proposed(state) == ["ann>late cy>early"] and state.chains.size() == 2
}

test "an interview that's canceled and booked again at another time gets a new chain" {
  var state = with_a_swap()
  state.seats.remove(("late", 0))
  book(edit state, "late", slot("c2", 30), "design")
  replan_at(edit state)
  expect state.chains.size() == 2 and state.proposed_chains()[0].1.moves[0].slot.start == hour(30)
}

test "a chain lapses when one of its interviews begins" {
  var state = with_a_swap()
  replan_at(edit state, now: 10)
  expect proposed(state).is_empty() and state.unfilled.get(("late", 0)) == :no_chain

  replan_at(edit state, now: 20)
  expect state.unfilled.size() == 0
}

// Whether `name` could have `seat` on top of their own, and all those that other chains offer them.
fn has_room_for(state: State, name: Str, seat: SeatId) -> Bool {
  var seats = model.seats_of(state)
  for (_, chain) in state.proposed_chains() {
    if chain.moves[0].seat == seat { continue }
    for move in chain.moves {
      if move.interviewer == name { model.set_holder(edit seats, move.seat, name) }
    }
  }

  model.set_holder(edit seats, seat, name)
  model.is_proper(state, seats)
}

test "as people come back, each is offered every old seat that they have room for" {
  for seed in u64(0)..300 {
    var state = model.random_world(seed, people: 6, filled: 9, empty: 2)
    away = ["p0", "p1", "p2", "p3"]
    for name in away { send_away(edit state, name, 0, 500) }
    replan_at(edit state)

    for back in away {
      state.absences.remove("{back} 0 500")
      replan_at(edit state)
      for id, seat in model.seats_of(state) {
        name = seat.dropped_out else continue
        offer = state.proposed_chains().map(row => row.1.moves[0]).first_where(it => it.seat == id)
        if has_room_for(state, name, id) { expect offer?.interviewer == name }

        // They had no offers until now, so they're only used elsewhere if their seat is covered.
        if name == back { expect offer is not none }
      }
    }
  }
}
