// Lives through random weeks of bookings, absences, answers and commits, and compares the schedule
// with the model's rules after each.
import random
import server/saved_state
import ./answers
import ./booking
import ./committing
import ./model
import ./replanning
import ./schedule { Interviewer, SeatId, WeeklyLimit }
import ./staffing
import ./state { State }
import ./worlds { hour }

// A change that's refused leaves nothing behind, as on the server.
fn change_schedule(edit state: State, edit rng: random.Rng, step: Int, now: Moment) {
  (name, start) = ("p{rng.below(6)}", 10 + rng.below(4) + worlds.week * rng.below(2))
  var changed = copy state
  {
    match rng.below(6) {
      0 | 1 => {
        skill = ["x", "y", "z"][rng.below(3)]
        at = worlds.slot("c{rng.below(12)}", start)
        worlds.book(edit changed, "new{step}", at, "{skill}:{name} x")
      }
      2 => {
        absence = schedule.Absence {
          interviewer: schedule.Name(name),
          start: hour(start),
          end: hour(start + 2),
        }

        staffing.add_absence(edit changed, "{step}", absence, now)
      }
      3 => changed.absences.clear()
      4 => booking.cancel(edit changed, "i{rng.below(14)}")
      else => {
        skills = [schedule.Name("x"), "y", "z"].filter(_ => rng.below(4) > 0)
        interviewer = Interviewer { account: name, skills, weekly_limit: WeeklyLimit(rng.below(5)) }
        staffing.save_interviewer(edit changed, schedule.Name(name), interviewer, now)
      }
    }
  } catch _ {
    return
  }

  state = changed
}

// Whatever is proposed has to be ready to commit, so a failure here fails the test.
fn answer_a_chain(edit state: State, edit rng: random.Rng, now: Moment) {
  chains = state.proposed_chains()
  (id, chain) = rng.choice(chains) else return
  someone = chain.moves[rng.below(chain.moves.size)].interviewer
  match rng.below(4) {
    0 => answers.rule_out(edit state, id, someone, :declined, now)
    1 => answers.confirm(edit state, id, someone, now)
    else => {
      for move in chain.moves { answers.confirm(edit state, id, move.interviewer, now) }
      before = model.seats_of(state)
      committing.commit(edit state, id, now)
      after = model.seats_of(state)
      expect before.all(
        (seat, was) => after[seat].slot == was.slot
          and (was.holder is none or after[seat].holder is not none)
      )
      expect after.count((_, seat) => seat.holder is none)
        == before.count((_, seat) => seat.holder is none) - 1
    }
  }
}

fn expect_a_complete_plan(state: State, now: Moment) {
  var listed = state.unfilled.all().keys()
  for (_, chain) in state.proposed_chains() {
    listed.push(chain.moves[0].seat)
    expect not chain.moves.any(move => state.is_ruled_out(move.seat.0, move.interviewer))
  }

  empty =
    state.seats.all().to_list().filter(((_, seat)) => seat.holder is none and now < seat.slot.start)
  expect listed.sorted() == empty.map(row => row.0)
}

test "the schedule stays proper, and every empty seat has a chain or is listed" (seed: u64) {
  var state = model.random_world(seed, people: 6, filled: 10, empty: 4), rng = random.new(seed)
  for step in 0..40 {
    now = hour(step / 3) + 1ms * step
    var tx = saved_state.fake_tx("", now)
    if step % 3 != 0 and rng.below(2) == 0 {
      answer_a_chain(edit state, edit rng, now)
    } else {
      change_schedule(edit state, edit rng, step, now)
    }

    replanning.replan(edit state, edit tx)
    expect model.is_proper(state, model.seats_of(state), now)
    expect_a_complete_plan(state, now)
  }
}
