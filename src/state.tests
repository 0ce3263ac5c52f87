// These tests break each rule in `State.rules` on purpose. The routes never do, so nothing else
// would notice if a rule were weakened or removed.
import settings
import zone
import ./access { Role }
import ./answers
import ./booking
import ./chain { Move }
import ./committing
import ./correcting { correct }
import ./schedule { Absence, Name }
import ./worlds { book, hire, hour, send_away, slot }

with settings.Given = settings.give(zone.Zone.new_utc())

// The chain "swap" has Ann take "empty", and Bo take her seat.
fn with_a_chain(confirmed_by: List<Name>) -> State {
  var state = State {}
  for name in ["ann", "bo"] { hire(edit state, name, "coding") }
  book(edit state, "empty", slot("c1", 10), "coding")
  book(edit state, "anns", slot("c2", 10), "coding:ann")
  moves: List<Move> = [
    Move { seat: ("empty", 0), slot: slot("c1", 10), skill: "coding", interviewer: "ann" },
    Move { seat: ("anns", 0), slot: slot("c2", 10), skill: "coding", interviewer: "bo" },
  ]

  state.chains.insert("swap", Chain { moves, confirmed_by })
  state
}

// The name of the first rule that an edit breaks.
fn broken_rule(
  before: State,
  make_edit: fn(edit State),
  user: Str = "lee",
  role: Role = :lead,
  now: Moment = hour(0),
) -> Text? {
  var after = copy before, tx = saved_state.fake_tx(user, now, role.rank)
  make_edit(edit after)
  saved_state.run_rules(before, after, edit tx)
  tx.broken_rule.map(rule => "{rule.text()}")
}

fn is_allowed(before: State, user: Str, role: Role, make_edit: fn(edit State)) -> Bool {
  broken_rule(before, make_edit, user, role) is none
}

fn lead_may(make_edit: fn(edit State)) -> Bool {
  is_allowed(with_a_chain(["ann", "bo"]), "lee", :lead, make_edit)
}

fn set_holder(edit state: State, id: Str, holder: Name?) {
  _ = state.seats.update((id, 0), seat => seat.holder = holder)
}

fn mark_committed(edit state: State) {
  _ = state.chains.update("swap", chain => chain.status = :committed)
}

fn commit_swap(edit state: State) {
  set_holder(edit state, "empty", "ann")
  set_holder(edit state, "anns", "bo")
  mark_committed(edit state)
}

test "an interview's time can't change" {
  expect not lead_may(state => {
    _ = state.seats.update(("anns", 0), seat => seat.slot = slot("c2", 11))
  })
}

fn with_a_panel() -> State {
  var state = State {}
  for name in ["ann", "bo"] { hire(edit state, name, "coding design") }
  book(edit state, "panel", slot("c1", 10), "coding:ann design:bo design")
  state
}

test "a panel is booked and canceled whole, and keeps its seats and their skills in between" {
  expect broken_rule(with_a_panel(), state => booking.cancel(edit state, "panel")) is none
  expect broken_rule(with_a_panel(), state => book(edit state, "new", slot("c2", 11), "a b"))
    is none

  (number, start) = (each(0..3), each(10, 11))
  extra = Seat { slot: slot("c1", start), skill: "coding" }
  broken = broken_rule(with_a_panel(), state => match each(0..5) {
    0 => state.seats.remove(("panel", number))
    1 => _ = state.seats.update(("panel", number), seat => seat.skill = "systems")
    2 => state.seats.insert(("panel", 3), extra)
    3 => state.seats.insert(("no-first-seat", 1), extra)
    else => {
      book(edit state, "two-times", slot("c1", 12), "coding")
      state.seats.insert(("two-times", 1), extra)
    }
  })

  expect broken == "an interview keeps the seats that it was booked with"
}

test "a panel can change until its interview begins, and then it can only be canceled" {
  now = each(hour(10) - 1ms, hour(10))
  expected: Text? = if now < hour(10) {
    none
  } else {
    "an interview that has begun keeps its panel"
  }

  before = with_a_chain(["ann", "bo"])
  expect broken_rule(before, commit_swap, now: now) == expected
  expect broken_rule(before, state => send_away(edit state, "ann", 0, 11), now: now) == expected
  expect broken_rule(before, state => booking.cancel(edit state, "anns"), now: now) is none
}

const renamed = "only a correction changes a candidate, and for the whole panel"

// Unlike `correct`, this checks nothing, and doesn't count as a correction.
fn force_candidate(edit state: State, id: Str, numbers: [Int]) {
  for number in numbers {
    _ = state.seats.update((id, number), seat => seat.slot = Slot { ..seat.slot, candidate: "kim" })
  }
}

test "a candidate changes only by a correction of that interview, and in all of its seats" {
  var before = with_a_panel()
  book(edit before, "other", slot("c2", 11), "coding")
  now = hour(each(0, 10, 500))
  expect broken_rule(before, state => _ = correct(edit state, "panel", "kim"), now: now) is none

  broken = broken_rule(
    before,
    state => match each(0..3) {
      0 => force_candidate(edit state, "panel", [0, 1, 2])
      1 => {
        _ = correct(edit state, "other", "c3")
        force_candidate(edit state, "panel", [0, 1, 2])
      }
      else => {
        missed = each(0..3)
        _ = correct(edit state, "panel", "c3")
        force_candidate(edit state, "panel", [0, 1, 2].filter(number => number != missed))
      }
    },
    now: now,
  )

  expect broken == renamed
}

test "a correction doesn't let a later change pass for one" {
  var before = with_a_panel()
  _ = correct(edit before, "panel", "c2")
  expect broken_rule(before, state => force_candidate(edit state, "panel", [0, 1, 2])) == renamed
  expect broken_rule(before, state => _ = correct(edit state, "panel", "kim")) is none
}

test "a correction does nothing else to its own panel, or to another" {
  broken = broken_rule(with_a_chain(["ann", "bo"]), state => {
    _ = correct(edit state, "anns", "kim")
    match each(0..5) {
      0 => commit_swap(edit state)
      1 => send_away(edit state, "ann", 0, 11)
      2 => _ = state.seats.update(("empty", 0), seat => seat.dropped_out = "bo")
      3 => booking.cancel(edit state, "empty")
      else => book(edit state, "new", slot("c3", 11), "coding")
    }
  })

  expect broken == "a correction changes nothing about any seat but its candidate"
}

const over_limit = "nobody is put over their weekly limit"

// Ann has two interviews this week, at hours 10 and 20, which is her limit.
fn with_a_full_week() -> State {
  var state = State {}
  hire(edit state, "ann", "coding", weekly_limit: 2)
  book(edit state, "first", slot("c1", 10), "coding:ann")
  book(edit state, "second", slot("c2", 20), "coding:ann")
  state
}

// Unlike `book`, this checks nothing.
fn force_booking(edit state: State, name: Name, at: Slot, skill: Name = "coding") {
  state.seats.insert(("forced", 0), Seat { slot: at, skill, holder: name })
}

test "nobody gets a seat beyond their limit, even in the past" {
  (before, now) = (with_a_full_week(), hour(each(0, 500)))
  expect broken_rule(before, state => force_booking(edit state, "ann", slot("c3", 167)), now: now)
    == over_limit
  expect broken_rule(before, state => force_booking(edit state, "ann", slot("c3", 168)), now: now)
    is none
}

test "a seat can't get past a limit by being stored under another week" {
  at = slot("c3", 30)
  misfiled = Slot { ..at, week: at.week + each(-1, 1) }
  expect broken_rule(with_a_full_week(), state => force_booking(edit state, "ann", misfiled))
    == "an interview counts in the week that it starts"
}

test "a limit isn't lowered below a week's load until its last interview has begun" {
  before = with_a_full_week()
  expect broken_rule(before, state => hire(edit state, "ann", "coding design", 2)) is none
  expect broken_rule(before, state => hire(edit state, "ann", "coding", 1), now: hour(each(0, 19)))
    == over_limit
  expect broken_rule(before, state => hire(edit state, "ann", "coding", 1), now: hour(20)) is none
}

const unfit = "nobody has a seat that they aren't qualified for, or are absent for"

// Unlike `send_away`, this empties no seat.
fn force_absence(edit state: State, start: Moment, end: Moment) {
  state.absences.put("forced", Absence { interviewer: "ann", start, end })
}

test "nobody is given a seat that they can't take, even in the past" {
  var before = with_a_panel()
  send_away(edit before, "ann", 20, 21)
  now = hour(each(0, 500))
  expect broken_rule(before, state => force_booking(edit state, "ann", slot("c2", 21)), now: now)
    is none
  expect broken_rule(before, state => force_booking(edit state, "ann", slot("c2", 20)), now: now)
    == unfit
  expect broken_rule(
    before,
    state => force_booking(edit state, "ann", slot("c2", 21), "systems"),
    now: now,
  ) == unfit
}

test "a lost skill or a new absence can't leave someone in a seat that's to come" {
  before = with_a_panel()
  now = each(hour(10) - 1ms, hour(10))
  expected: Text? = if now < hour(10) { unfit } else { none }
  expect broken_rule(before, state => hire(edit state, "ann", "design"), now: now) == expected
  expect broken_rule(before, state => hire(edit state, "ann", "coding"), now: now) is none

  (start, end) = each((hour(0), hour(10) + 1ms), (hour(11) - 1ms, hour(99)), (hour(-99), hour(99)))
  expect broken_rule(before, state => force_absence(edit state, start, end), now: now) == expected
}

test "an absence may end as a seat begins, but can't then be made longer" {
  var before = with_a_panel()
  expect broken_rule(before, state => force_absence(edit state, hour(9), hour(10))) is none
  expect broken_rule(before, state => force_absence(edit state, hour(11), hour(12))) is none

  force_absence(edit before, hour(9), hour(10))
  expect broken_rule(before, state => force_absence(edit state, hour(9), hour(11))) == unfit
}

test "a commit needs a lead, every confirmation and every move" {
  expect lead_may(commit_swap)
  expect not is_allowed(with_a_chain(["ann", "bo"]), "cora", :coordinator, commit_swap)
  expect not is_allowed(with_a_chain(["ann"]), "lee", :lead, commit_swap)
  expect not lead_may(state => {
    set_holder(edit state, "anns", "bo")
    mark_committed(edit state)
  })
}

test "a commit can't take a seat from someone who wasn't asked, or differ from what was agreed" {
  var before = with_a_chain(["ann", "bo"])
  hire(edit before, "cy", "coding design")
  match each(0..5) {
    0 => set_holder(edit before, "empty", "cy")
    1 => set_holder(edit before, "anns", "cy")
    2 => set_holder(edit before, "anns", none)
    3 => _ = before.chains.update("swap", chain => chain.moves[1].slot = slot("c2", 11))
    else => _ = before.chains.update("swap", chain => chain.moves[1].skill = "design")
  }

  expect broken_rule(before, commit_swap) == "a chain is committed as it was offered"
}

test "a seat doesn't change hands without a commit" {
  expect not lead_may(state => set_holder(edit state, "anns", "bo"))
  expect not lead_may(state => set_holder(edit state, "empty", "bo"))
}

test "a seat is emptied only when its holder drops out" {
  expect lead_may(state => send_away(edit state, "ann", 10, 11))
  expect not lead_may(state => {
    send_away(edit state, "ann", 9, 10)
    send_away(edit state, "ann", 11, 12)
    send_away(edit state, "bo", 10, 11)
    set_holder(edit state, "anns", none)
  })
}

test "a seat is emptied for the loss of its own skill, and not of another" {
  kept = each("coding", "design")
  broken = broken_rule(with_a_panel(), state => {
    hire(edit state, "ann", kept)
    set_holder(edit state, "panel", none)
  })

  expect broken
    == if kept == "coding" { "a seat that's properly filled is never emptied" } else { none }
}

fn confirm_for_bo(edit state: State) {
  _ = state.chains.update("swap", chain => chain.confirmed_by.push("bo"))
}

test "only Bo confirms for Bo" {
  expect is_allowed(with_a_chain(["ann"]), "bo", :interviewer, confirm_for_bo)
  expect not is_allowed(with_a_chain(["ann"]), each("ann", "lee", ""), :admin, confirm_for_bo)
  expect not lead_may(state => {
    _ = state.interviewers.update("bo", bo => bo.account = "lee")
  })
}

test "what people confirmed can't be changed, and a chain that has ended stays ended" {
  expect not lead_may(state => {
    _ = state.chains.update("swap", chain => chain.moves[1].skill = "design")
  })

  var declined = with_a_chain(["ann", "bo"])
  _ = declined.chains.update("swap", chain => chain.status = :declined)
  expect not is_allowed(declined, "lee", :lead, commit_swap)
}

fn decline_for_bo(edit state: State) {
  answers.rule_out(edit state, "swap", "bo", :declined, hour(0)) catch _ { panic("Bo can decline") }
}

fn rule_out_bo(edit state: State, ending: answers.Ending) {
  match ending {
    :declined => state.declines.put(("anns", "bo"), hour(0))
    :withdrawn => state.withdrawals.put(("anns", "bo"), hour(0))
  }
}

fn let_bo_back(edit state: State) {
  state.declines.remove(("anns", "bo"))
  state.withdrawals.remove(("anns", "bo"))
}

fn propose_again(edit state: State) {
  chain = state.chains.get("swap") else panic("no such chain")
  state.chains.insert("again", Chain { moves: chain.moves })
}

test "only Bo declines for Bo" {
  expect broken_rule(with_a_chain([]), decline_for_bo, "bo", :interviewer) is none
  expect broken_rule(with_a_chain([]), decline_for_bo, each("ann", "lee", ""), :admin)
    == "nobody declines for someone else"
}

table forgotten(ending: answers.Ending) -> Str {
  :declined  => "a decline is remembered until its interview is canceled"
  :withdrawn => "a withdrawal ends only with a cancellation, or an ask for that person"
}

test "a chain can't be declined or withdrawn without ruling that person out" {
  ending = each(answers.Ending.all)
  broken = broken_rule(with_a_chain([]), state => {
    answers.rule_out(edit state, "swap", "bo", ending, hour(0))
    let_bo_back(edit state)
  }, "bo")

  expect broken == forgotten(ending)
}

test "someone who is ruled out stays out of that interview until it's canceled" {
  ending = each(answers.Ending.all)
  var ended = with_a_chain([])
  answers.rule_out(edit ended, "swap", "bo", ending, hour(0))
  expect broken_rule(ended, let_bo_back) == forgotten(ending)
  expect broken_rule(ended, state => booking.cancel(edit state, "anns")) is none

  booking.cancel(edit ended, "anns")
  expect not ended.is_ruled_out("anns", "bo")
}

test "nobody has an offer, new or old, for an interview that they're ruled out of" {
  ending = each(answers.Ending.all)
  var ended = with_a_chain([])
  expect broken_rule(ended, propose_again) is none
  answers.rule_out(edit ended, "swap", "bo", ending, hour(0))
  expect broken_rule(ended, propose_again)
    == "nobody is offered an interview that they're ruled out of"
  expect broken_rule(with_a_chain([]), state => rule_out_bo(edit state, ending))
    == "nobody is offered an interview that they're ruled out of"
}

test "a confirmed chain doesn't move someone into an interview that they're ruled out of" {
  var before = with_a_chain(["ann", "bo"])
  rule_out_bo(edit before, each(answers.Ending.all))
  expect broken_rule(before, commit_swap)
    == "nobody is moved into an interview that they're ruled out of"
  expect committing.commit(edit before, "swap", hour(0)) fails error.Error { status: 409, .. }
}

test "only a pinned chain for that person and interview ends a withdrawal, and none ends a decline" {
  (ending, is_pinned) = (each(answers.Ending.all), each(true, false))
  (id, candidate) = each(("anns", "c2"), ("empty", "c1"))
  interviewer = Name(each("bo", "ann"))
  var ended = with_a_chain([])
  answers.rule_out(edit ended, "swap", "bo", ending, hour(0))
  move = Move { seat: (id, 0), slot: slot(candidate, 10), skill: "coding", interviewer }
  broken = broken_rule(ended, state => {
    let_bo_back(edit state)
    state.chains.insert("new", Chain { moves: [move], is_pinned })
  })

  is_lifted = ending is :withdrawn and is_pinned and id == "anns" and interviewer == "bo"
  expect if is_lifted { broken is none } else { broken == forgotten(ending) }
}

test "a firm chain gives way to no ask, unless it's unconfirmed and the ask is for its own seat" {
  (is_pinned, is_confirmed) = (each(true, false), each(true, false))
  (id, candidate) = each(("empty", "c1"), ("other", "c3"))
  var before = with_a_chain(if is_confirmed { ["ann"] } else { [] })
  _ = before.chains.update("swap", chain => chain.is_pinned = is_pinned)
  book(edit before, "other", slot("c3", 10), "coding")
  move = Move { seat: (id, 0), slot: slot(candidate, 10), skill: "coding", interviewer: "bo" }
  broken = broken_rule(before, state => {
    _ = state.chains.update("swap", chain => chain.status = :outdated)
    state.chains.insert("new", Chain { moves: [move], is_pinned: true })
  })

  must_stay = is_confirmed or (is_pinned and id == "other")
  expect broken == if must_stay { "a firm chain doesn't give way to another seat's" } else { none }
}
