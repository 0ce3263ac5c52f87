import random
import tasks
import server/scenarios { Reply, TestClient }
import ./scenes {
  Team, act, ask_for, book, hire, interview, options_of, panel, plan_in, refusal, rename, team,
  with_server, withdraw,
}

with scenarios

fn candidate_of(by: TestClient, id: Str) -> Text { by.get("/interviews/{id}").text_at("candidate") }

test "a correction renames one interview wherever it's shown, and outlasts a restart" {
  with_server(() => {
    Team { root, ann, bo, eve, chain, .. } = team()
    expect act(eve, "confirm", chain).status() == 204
    _ = book(root, [interview("i4", "c3", "2027-03-02T16:00", "coding:bo design:ann")])
    (booked, plan) = (root.get("/interviews/i4").body, root.get("/plan").body)

    reply = rename(root, "i4", "kim")
    expect reply.status() == 200 and reply.body == booked.replace(`"c3"`, `"kim"`)
    if each(false, true) {
      scenarios.kill()
      scenarios.start([])
    }

    expect root.get("/interviews/i4").body == reply.body
    expect root.get("/interviews").text_at("interviews.3.candidate") == "kim"
    expect bo.get("/me/seats").text_at("seats.0.candidate") == "kim"
    expect ann.get("/me/seats").text_at("seats.1.candidate") == "kim"
    expect candidate_of(root, "i3") == "c3" and root.get("/plan").body == plan
    expect rename(root, "i4", "c3").body == booked
  })
}

test "a chain into a corrected interview is outdated, and has to be confirmed afresh" {
  with_server(() => {
    Team { root, eve, chain, .. } = team()
    expect act(eve, "confirm", chain).status() == 204
    _ = rename(root, "i1", "kim")
    ended = root.get("/chains/{chain}")
    expect ended.text_at("status") == "outdated"
      and ended.text_at("moves.0.takes.candidate") == "c1"
    expect act(root, "commit", chain).status() == 409

    offers = eve.get("/me/offers")
    next = offers.text_at("offers.0.chain")
    expect offers.int_at("offers.size") == 1 and plan_in(root.get("/plan")) == ["eve>i1"]
    expect offers.text_at("offers.0.moves.0.takes.candidate") == "kim"
    expect act(root, "commit", next).text_at("error") == "not_confirmed"
    _ = act(eve, "confirm", next)
    expect act(root, "commit", next).status() == 200 and panel(root, "i1") == "eve"

    committed = root.get("/chains/{next}").body
    expect rename(root, "i1", "lee").status() == 200
    expect root.get("/chains/{next}").body == committed
  })
}

test "a pinned chain is asked for again when the interview of a later move is corrected" {
  with_server(() => {
    Team { root, ann, .. } = team()
    pinned = ask_for(root, "ann", "i1").text_at("id")
    expect act(ann, "confirm", pinned).status() == 204
    _ = rename(root, "i2", "kim")
    expect root.get("/chains/{pinned}").text_at("status") == "outdated"
    expect panel(root, "i2") == "ann"

    plan = root.get("/plan")
    expect plan_in(plan) == ["ann>i1 bo>i2 (pinned)"] and not plan.contains(`"is_confirmed":true`)
    expect plan.text_at("chains.0.moves.1.takes.candidate") == "kim"
  })
}

test "a corrected interview keeps its declines, its withdrawals and who dropped out" {
  (has_flo, reason) = each((false, "nobody_available"), (true, "no_chain"))
  with_server(() => {
    Team { root, eve, chain, .. } = team(has_flo)
    _ = act(eve, "decline", chain)
    next = root.get("/plan").text_at("chains.0.id")
    expect plan_in(withdraw(root, "ann", next)) == ["i1: {reason}"]

    _ = rename(root, "i1", "kim")
    plan = root.get("/plan")
    expect plan_in(plan) == ["i1: {reason}"]
    expect plan.text_at("unfilled.0.seat.candidate") == "kim"
    expect plan.text_at("unfilled.0.dropped_out") == "dee"
    options = options_of(root, "i1")
    expect options.has("eve 0/5 declined") and options.has("ann 1/5 withdrawn double_booked")

    scenes.remove_absence(root)
    expect plan_in(root.get("/plan")) == ["dee>i1"]
  })
}

test "the name that an interview already has changes nothing" {
  with_server(() => {
    Team { root, eve, chain, .. } = team()
    expect act(eve, "confirm", chain).status() == 204
    (rows, plan) = (scenarios.stored_rows(), root.get("/plan").body)
    for (id, candidate) in [("i1", "c1"), ("i2", "c2")] {
      reply = rename(root, id, candidate)
      expect reply.status() == 200 and reply.body == root.get("/interviews/{id}").body
    }

    expect scenarios.stored_rows() == rows and root.get("/plan").body == plan
  })
}

test "an interview that's over or has begun can be corrected" {
  start = each("2020-03-03T10:00", "2027-03-01T08:30")
  with_server(() => {
    Team { root, .. } = team()
    _ = book(root, [interview("i0", "c0", start, "coding:bo")])
    expect rename(root, "i0", "kim").status() == 200
    expect candidate_of(root, "i0") == "kim" and panel(root, "i0") == "bo"
  })
}

test "a correction needs a known interview, a valid name and a coordinator" {
  with_server(() => {
    Team { root, eve, chain, .. } = team()
    rows = scenarios.stored_rows()
    expect rename(root, "nope", "kim").status() == 404
    for reply in [rename(root, "i1", "Kim Lee"), root.put("/interviews/i1/candidate", `{}`)] {
      expect reply.status() == 400 and reply.text_at("field") == "candidate"
    }

    expect rename(eve, "i1", "kim").status() == 403
    expect scenarios.stored_rows() == rows and candidate_of(root, "i1") == "c1"
    expect root.get("/plan").text_at("chains.0.id") == chain
  })
}

test "a correction can't put a candidate in two places, or with someone twice, even in the past" {
  day = each("2027-03-03", "2020-03-03")
  with_server(() => {
    Team { root, .. } = team()
    _ = book(root, [
      interview("typo", "kin", "{day}T10:00", "coding:bo coding:cy"),
      interview("overlaps", "kim", "{day}T10:59", "coding"),
      interview("follows", "lee", "{day}T11:00", "coding:ann"),
    ])

    rows = scenarios.stored_rows()
    expect refusal(rename(root, "typo", "kim")) == "409 double_booked candidate"
    expect refusal(rename(root, "overlaps", "kin")) == "409 double_booked candidate"
    expect refusal(rename(root, "typo", "c3")) == "409 same_candidate candidate"
    expect refusal(rename(root, "i3", "kin")) == "409 same_candidate candidate"
    expect scenarios.stored_rows() == rows

    expect rename(root, "typo", "lee").status() == 200
    expect rename(root, "i3", "kin").status() == 200
  })
}

test "a refusal names what clashes, and a past interview can be booked again to get around it" {
  with_server(() => {
    root = scenes.log_in("root")
    for name in ["ann", "bo"] { _ = hire(root, name, ["coding"]) }
    _ = book(root, [
      interview("i1", "kmi", "2020-03-03T10:00", "coding:ann coding:bo"),
      interview("i2", "kim", "2020-03-04T10:00", "coding:bo"),
      interview("i5", "kmm", "2020-03-04T10:00", "coding"),
    ])

    (met, busy) = (rename(root, "i1", "kim"), rename(root, "i5", "kim"))
    expect refusal(met) == "409 same_candidate candidate"
    expect met.text_at("message")
      == "candidate: bo already has a seat with that candidate, in interview i2"
    expect refusal(busy) == "409 double_booked candidate"
    expect busy.text_at("message")
      == "candidate: the candidate has another interview at that time, i2"

    expect root.delete("/interviews/i1").status() == 204
    expect book(root, [interview("i1", "kim", "2020-03-03T10:00", "coding:ann coding")]).status()
      == 201
    _ = book(root, [interview("i6", "kim", "2040-03-06T10:00", "coding")])
    expect plan_in(root.get("/plan")) == ["i6: no_chain"]
  })
}

// An interview of an hour, which starts at `minute` past ten.
data Booked { id: Text, candidate: Text, minute: Int, panel: List<Text> }

// Each way in which `candidate` clashes with `one`, as its code and whom and what it involves.
fn clashes(all: [Booked], one: Booked, candidate: Str) -> List<Text> {
  others = all.filter(other => other.id != one.id and other.candidate == candidate)
  at_once = others.filter(other => (other.minute - one.minute).abs() < 60)
  if not at_once.is_empty() { return at_once.map(other => "double_booked {other.id}") }
  others.flat_map(other => {
    other.panel.filter(name => one.panel.has(name)).map(name => "same_candidate {other.id} {name}")
  })
}

test "every refused correction names a real clash and nothing else, and changes nothing" (
  seed: u64,
) {
  set_time_limit(120s)
  with_server(() => {
    (root, names) = (scenes.log_in("root"), List.filled_by(4, i => "p{i}"))
    for name in names { scenes.enroll(root, name, ["coding"], 20) }
    var rng = random.new(seed), all = List<Booked>()
    ten = scenes.moment(["2020-03-03T10:00", "2040-03-06T10:00"][rng.below(2)])
    for number in 0..12 {
      (id, candidate, minute) = ("i{number}", "c{rng.below(4)}", 30 * rng.below(12))
      panel = names.filter(_ => rng.below(3) == 0)
      seats = "coding " + panel.map(name => "coding:{name}").join(" ")
      reply = book(root, [scenes.interview_at(id, candidate, ten + 1m * minute, seats)])
      if reply.status() == 201 { all.push(Booked { id, candidate, minute, panel }) }
    }

    rows = scenarios.stored_rows()
    for one in all {
      for candidate in ["c0", "c1", "c2", "c3"] {
        real = clashes(all, one, candidate)
        if real.is_empty() { continue }
        reply = rename(root, one.id, candidate)
        words = reply.text_at("message").replace(",", "").words().list()
        named = (all.map(it => it.id) + names).filter(name => words.has(name))
        expect real.has("{reply.text_at("error")} {named.join(" ")}")
      }
    }

    expect scenarios.stored_rows() == rows
  })
}

test "a correction ends another interview's offer to someone who now has its candidate" {
  (day, plan) = each(("2027-03-03", "eve>i1 dee>i0"), ("2020-03-03", "i1: no_chain"))
  with_server(() => {
    Team { root, eve, chain, .. } = team(has_flo: false)
    _ = book(root, [interview("i0", "c0", "{day}T10:00", "design:eve")])
    _ = scenes.set_profile(root, "ann", ["coding"], 5)
    expect act(eve, "confirm", chain).status() == 204

    expect rename(root, "i0", "c1").status() == 200
    expect act(root, "commit", chain).text_at("error") == "outdated"
    expect plan_in(root.get("/plan")).join(", ") == plan

    _ = rename(root, "i0", "c0")
    expect plan_in(root.get("/plan")) == ["eve>i1"]
  })
}

test "when two interviews at one time race for a name, exactly one gets it" {
  with_server(() => {
    root = scenes.log_in("root")
    ids = ["a", "b"]
    _ = book(root, ids.map(id => interview(id, id, "2040-03-06T10:00", "coding design")))
    statuses =
      simulate(only: [], () => tasks.map_index(2, i => rename(root, ids[i], "kim").status()))
    expect statuses.sorted() == [200, 409]
    expect ids.map(id => candidate_of(root, id)).join(" ")
      == if statuses[0] == 200 { "kim b" } else { "a kim" }
  })
}
