import ./model
import ./worlds { hour }

test "someone has no obstacles exactly when the model lets them have the seat" (seed: u64) {
  var state = model.random_world(seed, people: 6, filled: 9, empty: 3)
  state.declines.put(("i0", "p0"), hour(0))
  state.withdrawals.put(("i0", "p1"), hour(0))
  for id, seat in model.seats_of(state) {
    if seat.holder is not none { continue }
    listed = list(state, id, seat)
    for name in state.interviewers.all().keys() {
      var seats = model.seats_of(state)
      model.set_holder(edit seats, id, name)
      is_ruled_out = id.0 == "i0" and name is "p0" | "p1"
      expect listed.any(it => it.interviewer == name and it.obstacles.is_empty())
        == (model.is_proper(state, seats) and not is_ruled_out)
    }
  }
}

test "obstacles come in order" {
  var state = State {}
  worlds.hire(edit state, "ann", "coding", weekly_limit: 1)
  worlds.book(edit state, "held", worlds.slot("c1", 10), "coding:ann")
  worlds.send_away(edit state, "ann", 11, 12)
  state.declines.put(("a", "ann"), hour(0))
  state.withdrawals.put(("a", "ann"), hour(0))
  seat = Seat { slot: worlds.slot("c1", 10, hours: 2), skill: "coding" }
  expect list(state, ("a", 0), seat)[0].obstacles
    == [:declined, :withdrawn, :absent, :same_candidate, :double_booked, :over_limit]
}
