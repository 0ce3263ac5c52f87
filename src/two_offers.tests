// Seats that someone is kept from only by two offers.
import random
import server/saved_state
import server/scenarios { Reply, TestClient }
import ./chain { Move }
import ./model
import ./replanning
import ./scenes { act, hire, moment, panel, plan_in, with_server }
import ./schedule { Name, Seat, SeatId, WeeklyLimit }
import ./state { State }
import ./worlds { hour }

data LongSeat { root: TestClient, ann: TestClient, bo: TestClient }

// Only Ann can stand in for Dee's "i3". It lasts through Cy's "i1" and "i2", which Bo could take.
fn long_seat(bos_limit: Int = 5) -> LongSeat {
  root = scenes.log_in("root")
  (ann, bo) = (hire(root, "ann", ["coding", "design"]), hire(root, "bo", ["coding"], bos_limit))
  scenes.enroll(root, "cy", ["coding"])
  scenes.enroll(root, "dee", ["design"])
  ten = moment("2040-03-06T10:00")
  _ = scenes.book(root, [
    scenes.interview_at("i1", "c1", ten, "coding:cy"),
    scenes.interview_at("i2", "c2", ten + 1h, "coding:cy"),
    scenes.interview_at("i3", "c3", ten, "design:dee", length: 2h),
    scenes.interview_at("i4", "c4", ten + 4h, "coding:bo"),
  ])

  LongSeat { root, ann, bo }
}

fn take_the_day_off(root: TestClient, names: [Str]) -> Reply {
  midnight = moment("2040-03-06T00:00")
  scenes.upload(root, names.map(name => scenes.absence_at(name, midnight, midnight + 24h)))
}

test "two offers go to someone else, so that the only stand-in can take a third seat"
    with scenarios {
  with_server(() => {
    LongSeat { root, ann, bo } = long_seat()
    plan = take_the_day_off(root, ["cy", "dee"])
    expect plan_in(plan).sorted() == ["ann>i3", "bo>i1", "bo>i2"]
    for number in 0..3 {
      chain = plan.text_at("chains.{number}.id")
      mover = if plan.text_at("chains.{number}.moves.0.interviewer") == "ann" { ann } else { bo }
      expect act(mover, "confirm", chain).status() == 204
      expect act(root, "commit", chain).status() == 200
    }

    expect ["i1", "i2", "i3"].map(id => panel(root, id)) == ["bo", "bo", "ann"]
  })
}

test "two earlier offers that give way are outdated" with scenarios {
  with_server(() => {
    LongSeat { root, .. } = long_seat()
    earlier = take_the_day_off(root, ["cy"])
    expect plan_in(earlier) == ["ann>i1", "ann>i2"]
    expect plan_in(take_the_day_off(root, ["dee"])).sorted() == ["ann>i3", "bo>i1", "bo>i2"]
    for number in 0..2 {
      chain = earlier.text_at("chains.{number}.id")
      expect root.get("/chains/{chain}").text_at("status") == "outdated"
    }
  })
}

type Hindrance = confirmed | pinned | no_room

test "both offers stay if either is firm, or only one can go to someone else" with scenarios {
  (hindrance, number) = (each(Hindrance.all), each(0..2))
  with_server(() => {
    LongSeat { root, ann, .. } = long_seat(bos_limit: if hindrance is :no_room { 2 } else { 5 })
    chain = take_the_day_off(root, ["cy"]).text_at("chains.{number}.id")
    match hindrance {
      :confirmed => expect act(ann, "confirm", chain).status() == 204
      :pinned => expect scenes.ask_for(root, "ann", "i{number + 1}").text_at("id") == chain
      :no_room => {}
    }

    earlier = root.get("/plan")
    plan = take_the_day_off(root, ["dee"])
    expect plan.json_at("chains") == earlier.json_at("chains")
    expect plan.int_at("chains.size") == 2 and plan_in(plan)[2] == "i3: no_chain"
  })
}

// Each way for `moves` to end with someone else taking the seat of the move `at`.
fn handed_over(state: State, moves: [Move], at: Size) -> List<List<Move>> {
  state.interviewers.all()
    .keys()
    .filter(name => name != moves[at].interviewer)
    .map(name => moves[..at] + [Move { ..moves[at], interviewer: Name(name) }])
    .filter(ending => model.is_proper_plan(state, [ending]))
}

// Whether someone could take `seat` if two of their offers, neither firm, went directly to others.
fn could_be_filled(state: State, id: SeatId, seat: Seat) -> Bool {
  chains = state.proposed_chains().map(row => row.1)
  for name in state.interviewers.all().keys() {
    taken: List<Move> = [
      Move { seat: id, slot: seat.slot, skill: seat.skill, interviewer: Name(name) },
    ]
    if not model.is_proper_plan(state, [taken]) { continue }

    var ways = List<(Size, List<Move>)>()
    for number, chain in chains {
      for at, move in chain.moves {
        if move.interviewer != name or chain.is_pinned or chain.confirmed_by.size > 0 { continue }
        for ending in handed_over(state, chain.moves, at) { ways.push((number, ending)) }
      }
    }

    for (first, one) in ways {
      for (second, other) in ways.filter(way => first < way.0) {
        var plan = chains.map(chain => chain.moves) + [taken]
        plan[first] = one
        plan[second] = other
        if model.is_proper_plan(state, plan) { return true }
      }
    }
  }

  false
}

// Now and then, a chain is pinned or gets a confirmation.
fn make_some_firm(edit state: State, edit rng: random.Rng) {
  for (id, _) in state.proposed_chains() {
    _ = state.chains.update(id, chain => match rng.below(30) {
      0 => chain.is_pinned = true
      1 => chain.confirmed_by = [chain.moves[0].interviewer]
      else => {}
    })
  }
}

// Books an empty seat and plans again. Returns how many chains gave way to it.
fn book_another(edit state: State, edit rng: random.Rng, number: Int) -> Int {
  (id, skill) = ("new{number}", if number < 4 { "x" } else { ["x", "y", "z"][rng.below(3)] })
  start = 10 + rng.below(5) + if rng.below(6) == 0 { worlds.week } else { 0 }
  at = worlds.slot("c{rng.below(12)}", start, hours: 1 + rng.below(1 + number / 2))
  before = state.proposed_chains()
  worlds.book(edit state, id, at, skill)
  var tx = saved_state.fake_tx("", hour(0) + 1ms * number)
  replanning.replan(edit state, edit tx)

  after = state.proposed_chains()
  expect model.is_proper_plan(state, after.map(row => row.1.moves))
  for (chain_id, chain) in before {
    expect after.any(row => row.1.moves[0].seat == chain.moves[0].seat)
    if chain.is_firm() or after.size == before.size { expect after.has((chain_id, chain)) }
  }

  before.count(row => not after.has(row))
}

test "no seat stays unfilled that moving two offers would fill, and no other seat loses by it" {
  set_time_limit(120s)
  var with_two_moved = 0
  for seed in u64(0)..3_000 {
    var state = model.random_world(seed, people: 5, filled: 4, empty: 0), rng = random.new(seed)
    for (name, interviewer) in state.interviewers.all().to_list() {
      weekly_limit = WeeklyLimit(interviewer.weekly_limit + rng.below(3))
      state.interviewers.put(name, schedule.Interviewer { ..interviewer, weekly_limit })
    }

    for number in 0..7 {
      if book_another(edit state, edit rng, number) == 2 { with_two_moved += 1 }
      for (id, seat) in state.seats.get_all(state.unfilled.all().keys()) {
        expect (seed, id, could_be_filled(state, id, seat)) == (seed, id, false)
      }

      make_some_firm(edit state, edit rng)
    }
  }

  expect with_two_moved > 50  // The worlds are crowded enough to test something.
}
