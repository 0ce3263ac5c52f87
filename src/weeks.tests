// Lives through random weeks of bookings, absences, asks, corrections, answers and commits, and
// compares the schedule with the model's rules after each.
import random
import server/saved_state
import ./answers
import ./asking
import ./booking
import ./chain { Chain }
import ./committing
import ./correcting
import ./model
import ./options
import ./replanning
import ./rules
import ./schedule { Interviewer, SeatId, WeeklyLimit }
import ./staffing
import ./state { State }
import ./worlds { hour }

// A change that's refused leaves nothing behind, as on the server.
fn change_schedule(edit state: State, edit rng: random.Rng, step: Int, now: Moment) {
  (name, start) = ("p{rng.below(6)}", 10 + rng.below(4) + worlds.week * rng.below(2))
  var changed = copy state
  {
    match rng.below(6) {
      0 | 1 => {
        skill = ["x", "y", "z"][rng.below(3)]
        at = worlds.slot("c{rng.below(12)}", start)
        worlds.book(edit changed, "new{step}", at, "{skill}:{name} x")
      }
      2 => {
        absence = schedule.Absence {
          interviewer: schedule.Name(name),
          start: hour(start),
          end: hour(start + 2),
        }

        staffing.add_absence(edit changed, "{step}", absence, now)
      }
      3 => changed.absences.clear()
      4 => booking.cancel(edit changed, "i{rng.below(14)}")
      else => {
        skills = [schedule.Name("x"), "y", "z"].filter(_ => rng.below(4) > 0)
        interviewer = Interviewer { account: name, skills, weekly_limit: WeeklyLimit(rng.below(5)) }
        staffing.save_interviewer(edit changed, schedule.Name(name), interviewer, now)
      }
    }
  } catch _ {
    return
  }

  state = changed
}

// Whatever is proposed has to be ready to commit, so a failure here fails the test.
fn answer_a_chain(edit state: State, edit rng: random.Rng, now: Moment) {
  chains = state.proposed_chains()
  (id, chain) = rng.choice(chains) else return
  someone = chain.moves[rng.below(chain.moves.size)].interviewer
  match rng.below(4) {
    0 => answers.rule_out(edit state, id, someone, :declined, now)
    1 => answers.confirm(edit state, id, someone, now)
    else => {
      for move in chain.moves { answers.confirm(edit state, id, move.interviewer, now) }
      before = model.seats_of(state)
      committing.commit(edit state, id, now)
      after = model.seats_of(state)
      expect before.all(
        (seat, was) => after[seat].slot == was.slot
          and (was.holder is none or after[seat].holder is not none)
      )
      expect after.count((_, seat) => seat.holder is none)
        == before.count((_, seat) => seat.holder is none) - 1
    }
  }
}

fn expect_a_complete_plan(state: State, now: Moment) {
  var listed = state.unfilled.all().keys()
  for (_, chain) in state.proposed_chains() {
    listed.push(chain.moves[0].seat)
    expect not chain.moves.any(move => state.is_ruled_out(move.seat.0, move.interviewer))
  }

  empty =
    state.seats.all().to_list().filter(((_, seat)) => seat.holder is none and now < seat.slot.start)
  expect listed.sorted() == empty.map(row => row.0)
}

// Asks for everyone in turn for one empty seat, and keeps one of the outcomes.
fn ask_around(edit state: State, edit tx: saved_state.Tx, edit rng: random.Rng) {
  (before, now) = (copy state, tx.now)
  empty = before.seats.all()
    .to_list()
    .filter(((_, seat)) => seat.holder is none and now < seat.slot.start)
  (seat_id, seat) = rng.choice(empty) else return
  proposed = before.proposed_chains()
  current = proposed.first_where(row => row.1.moves[0].seat == seat_id)
  firm = proposed.filter(row => row.1.is_pinned or row.1.confirmed_by.size > 0)
  for option in options.list(before, seat_id, seat) {
    name = schedule.Name(option.interviewer)
    is_free = option.obstacles.is_empty()
      and not firm.any(row => row.1.asks(name) or row.1.moves[0].seat == seat_id)
    var after = copy before
    id = asking.ask(edit after, edit tx, seat_id, name) catch _ {
      expect not is_free
      continue
    }

    replanning.replan(edit after, edit tx)
    pinned = answers.open_chain(after, id, now)
    if current is some((current_id, chain)) and chain.moves[0].interviewer == name {
      expect id == current_id and pinned == Chain { ..chain, is_pinned: true }
    } else {
      expect pinned.is_pinned and (pinned.moves.size == 1 or not is_free)
    }

    for (other, chain) in firm {
      if chain.moves[0].seat != seat_id { expect after.chains.get(other) == chain }
    }

    expect model.seats_of(after) == model.seats_of(before)
    expect after.declines.all().keys() == before.declines.all().keys()
    expect rules.keeps_firm_chains(before, after, now)
    expect_a_complete_plan(after, now)
    if rng.below(2) == 0 { state = after }
  }
}

// Someone declines a chain or is withdrawn from it. A pin is kept just if an ask would now succeed.
fn end_a_chain(edit state: State, edit tx: saved_state.Tx, edit rng: random.Rng) {
  chains = state.proposed_chains()
  (id, chain) = rng.choice(chains) else return
  (first, someone) = (chain.moves[0], chain.moves[rng.below(chain.moves.size)].interviewer)
  before = copy state
  answers.rule_out(edit state, id, someone, answers.Ending.all[rng.below(2)], tx.now)
  var asked = copy state, expected: Chain? = none
  if chain.is_pinned and someone != first.interviewer {
    {
      again = asking.ask(edit asked, edit tx, first.seat, first.interviewer)
      expected = asked.chains.get(again)
    } catch _ {}
  }

  replanning.replan(edit state, edit tx, ended: id)
  pinned = state.proposed_chains().map(row => row.1).filter(it => it.is_pinned)
  expect pinned.first_where(it => it.moves[0].seat == first.seat) == expected
  expect rules.keeps_firm_chains(before, state, tx.now)
}

// It's refused just if the model says so, and leaves no offer under the old name.
fn correct_a_candidate(edit state: State, edit tx: saved_state.Tx, edit rng: random.Rng) {
  seats = state.seats.all().keys()
  (id, _) = rng.choice(seats) else return
  candidate = schedule.Name("c{rng.below(12)}")
  expected = model.corrected(state, id, candidate, tx.now)
  var after = copy state
  _ = correcting.correct(edit after, id, candidate) catch _ {
    expect expected is none
    return
  }

  replanning.replan(edit after, edit tx)
  expect expected == model.seats_of(after)
  for (_, chain) in after.proposed_chains() {
    expect chain.moves.all(move => move.seat.0 != id or move.slot.candidate == candidate)
  }

  state = after
}

type Event = schedule_change | answer | ask | ending | correction

// Every third step changes the schedule, and each of the others is drawn from `events`.
fn live_through(seed: u64, events: [Event]) {
  var state = model.random_world(seed, people: 6, filled: 10, empty: 4), rng = random.new(seed)
  for step in 0..40 {
    now = hour(step / 3) + 1ms * step
    var tx = saved_state.fake_tx("", now)
    event = if step % 3 == 0 { Event.schedule_change } else { events[rng.below(events.size)] }
    match event {
      :schedule_change => change_schedule(edit state, edit rng, step, now)
      :answer => answer_a_chain(edit state, edit rng, now)
      :ask => ask_around(edit state, edit tx, edit rng)
      :ending => end_a_chain(edit state, edit tx, edit rng)
      :correction => correct_a_candidate(edit state, edit tx, edit rng)
    }

    replanning.replan(edit state, edit tx)
    expect model.is_proper(state, model.seats_of(state), now)
    expect_a_complete_plan(state, now)
  }
}

test "the schedule stays proper, and every empty seat has a chain or is listed" (seed: u64) {
  live_through(seed, [:answer, :schedule_change])
}

test "asks and pins keep the schedule proper, and leave other seats' firm chains alone" (
  seed: u64,
) {
  live_through(seed, [:answer, :ending, :ask, :ask])
}

test "corrections keep the schedule proper, and every chain ready to commit" (seed: u64) {
  live_through(seed, [:answer, :ask, :correction, :correction])
}
