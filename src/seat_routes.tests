import tasks
import server/scenarios { TestClient }
import ./scenes {
  Team, act, ask_for, book, interview, options_of, panel, plan_in, refusal, set_profile, team,
  with_server, withdraw,
}

with scenarios

test "the options are everyone with the skill, and all that stops each of them" {
  with_server(() => {
    Team { root, .. } = team()
    expect options_of(root, "i1")
      == ["eve 0/5", "dee 0/5 absent", "flo 0/0 over_limit", "ann 1/5 double_booked"]

    _ = book(root, [interview("later", "c1", "2027-03-02T16:00", "coding:ann")])
    _ = set_profile(root, "ann", ["coding", "design"], 2)
    expect options_of(root, "i1")[3] == "ann 2/2 same_candidate double_booked over_limit"
  })
}

test "the options go by the seats that are held in that week, and not by offers" {
  with_server(() => {
    Team { root, .. } = team()
    _ = book(root, [
      interview("i4", "c4", "2027-03-02T10:00", "coding:bo design"),
      interview("next-week", "c5", "2027-03-08T00:00", "design:eve"),
      interview("sunday", "c6", "2027-03-07T23:00", "design:eve"),
    ])

    expect options_of(root, "i4", seat: 1).first_items(2) == ["eve 1/5", "dee 0/5 absent"]
  })
}

test "asking for someone pins a chain, which is confirmed and committed like any other" {
  with_server(() => {
    Team { root, ann, bo, chain, .. } = team()
    pinned = ask_for(root, "ann", "i1").text_at("id")
    expect plan_in(root.get("/plan")) == ["ann>i1 bo>i2 (pinned)"]
    expect root.get("/chains/{chain}").text_at("status") == "outdated"
    expect panel(root, "i1") == "-" and panel(root, "i2") == "ann"

    _ = act(ann, "confirm", pinned)
    again = ask_for(root, "ann", "i1")
    expect again.status() == 200 and again.text_at("id") == pinned
    expect again.json_at("moves.0.is_confirmed") == "true"
    expect act(root, "commit", pinned).text_at("error") == "not_confirmed"

    _ = act(bo, "confirm", pinned)
    expect act(root, "commit", pinned).status() == 200
    expect panel(root, "i1") == "ann" and panel(root, "i2") == "bo"
  })
}

test "a chain that the plan made can be pinned, and then replaced by another ask" {
  with_server(() => {
    Team { root, chain, .. } = team()
    pinned = ask_for(root, "eve", "i1")
    expect pinned.text_at("id") == chain and pinned.json_at("is_pinned") == "true"

    _ = ask_for(root, "ann", "i1")
    expect plan_in(root.get("/plan")) == ["ann>i1 bo>i2 (pinned)"]
    expect root.get("/chains/{chain}").text_at("status") == "outdated"
  })
}

test "asking lifts a withdrawal, but not a decline" {
  says_yes = each(true, false)
  with_server(() => {
    Team { root, eve, chain, .. } = team()
    _ = withdraw(root, "eve", chain)
    expect options_of(root, "i1").has("eve 0/5 withdrawn")

    pinned = ask_for(root, "eve", "i1").text_at("id")
    expect plan_in(root.get("/plan")) == ["eve>i1 (pinned)"]
    expect options_of(root, "i1")[0] == "eve 0/5"
    _ = act(eve, if says_yes { "confirm" } else { "decline" }, pinned)
    if says_yes {
      expect act(root, "commit", pinned).status() == 200
    } else {
      expect options_of(root, "i1").has("eve 0/5 declined")
      expect refusal(ask_for(root, "eve", "i1")) == "409 declined"
      expect plan_in(root.get("/plan")) == ["ann>i1 bo>i2"]
    }
  })
}

test "a withdrawal stays lifted once its pinned chain has ended, and an offer shows no pin" {
  with_server(() => {
    root = scenes.log_in("root")
    ann = scenes.hire(root, "ann", ["coding"])
    scenes.enroll(root, "bo", ["coding"])
    _ = book(root, [interview("i1", "c1", "2040-03-06T10:00", "coding")])
    plan = root.get("/plan")
    expect plan_in(plan) == ["ann>i1"]
    expect withdraw(root, "ann", plan.text_at("chains.0.id")).status() == 200

    pinned = ask_for(root, "ann", "i1").text_at("id")
    offers = ann.get("/me/offers")
    expect offers.text_at("offers.0.chain") == pinned and not offers.contains("is_pinned")

    expect ask_for(root, "bo", "i1").status() == 200
    ended = root.get("/chains/{pinned}")
    expect ended.text_at("status") == "outdated" and ended.json_at("is_pinned") == "true"
    expect options_of(root, "i1") == ["ann 0/5", "bo 0/5"]
  })
}

test "another seat's chain gives way, unless it's firm" {
  with_server(() => {
    Team { root, bo, .. } = team()
    _ = book(root, [interview("i4", "c4", "2027-03-02T10:00", "design")])
    expect plan_in(root.get("/plan")).sorted() == ["ann>i4 bo>i2", "eve>i1"]
    expect ask_for(root, "eve", "i4").status() == 200
    expect plan_in(root.get("/plan")).sorted() == ["ann>i1 bo>i2", "eve>i4 (pinned)"]

    for expected in ["409 no_chain", "409 already_confirmed"] {
      plan = root.get("/plan").body
      expect refusal(ask_for(root, "eve", "i1")) == expected and root.get("/plan").body == plan
      _ = act(bo, "confirm", bo.get("/me/offers").text_at("offers.0.chain"))
    }
  })
}

test "an ask that's refused says why, and changes nothing" {
  with_server(() => {
    Team { root, eve, chain, .. } = team()
    in_2020 = Moment.from_seconds(1_583_488_800)
    _ = book(root, [scenes.interview_at("past", "c4", in_2020, "design coding:bo")])
    rows = scenarios.stored_rows()
    expect ["zed", "bo", "dee", "flo"].map(name => refusal(ask_for(root, name, "i1")))
      == ["409 not_an_interviewer", "409 not_qualified", "409 absent", "409 no_chain"]

    for (by, id, seat, expected) in [
      (root, "i2", "0", "409 seat_filled"),
      (root, "past", "0", "409 begun"),
      (root, "past", "1", "409 begun"),
      (root, "past", "2", "404 not_found"),
      (root, "nope", "0", "404 not_found"),
      (root, "i1", "1", "404 not_found"),
      (root, "i1", "-1", "404 not_found"),
      (root, "i1", "x", "404 not_found seat"),
      (eve, "i1", "0", "403 forbidden"),
    ] {
      expect refusal(by.get("/interviews/{id}/seats/{seat}/options")) == expected
      for name in ["ann", "zed"] { expect refusal(ask_for(by, name, id, seat)) == expected }
    }

    expect scenarios.stored_rows() == rows and root.get("/plan").text_at("chains.0.id") == chain
  })
}

test "a refusal is the first that applies, and lifts no withdrawal" {
  with_server(() => {
    Team { root, ann, chain, .. } = team()
    next = withdraw(root, "eve", chain).text_at("chains.0.id")
    _ = set_profile(root, "eve", ["design"], 0)
    expect refusal(ask_for(root, "eve", "i1")) == "409 no_chain"
    _ = act(ann, "confirm", next)
    expect refusal(ask_for(root, "eve", "i1")) == "409 already_confirmed"
    expect refusal(ask_for(root, "dee", "i1")) == "409 absent"
    expect options_of(root, "i1").has("eve 0/0 withdrawn over_limit")

    _ = act(ann, "decline", next)
    _ = scenes.upload(root, [scenes.absence("ann", "2027-03-02T00:00", "2027-03-03T00:00")])
    expect refusal(ask_for(root, "ann", "i1")) == "409 declined"
    _ = root.delete("/people/ann")
    expect refusal(ask_for(root, "ann", "i1")) == "409 not_qualified"
  })
}

test "when only one of two chains still fits, a firm one beats a shorter one" {
  with_server(() => {
    Team { root, .. } = team()
    _ = set_profile(root, "ann", ["coding", "design"], 1)
    pinned = ask_for(root, "ann", "i1").text_at("id")
    _ = book(root, [interview("i5", "c5", "2027-03-02T14:00", "coding")])
    expect plan_in(root.get("/plan")) == ["ann>i1 bo>i2 (pinned)", "bo>i5"]

    _ = set_profile(root, "bo", ["coding"], 1)
    plan = root.get("/plan")
    expect plan_in(plan) == ["ann>i1 bo>i2 (pinned)", "i5: no_chain"]
    expect plan.text_at("chains.0.id") == pinned
  })
}

test "a pin outlasts a return, a restart and others' declines, until no chain is left for it" {
  with_server(() => {
    Team { root, ann, bo, cy, .. } = team()
    pinned = ask_for(root, "ann", "i1").text_at("id")
    before = root.get("/plan").body
    scenes.remove_absence(root)
    expect root.post("/plan", "").body == before
    scenarios.kill()
    scenarios.start([])
    expect root.get("/plan").body == before

    _ = act(ann, "confirm", pinned)
    _ = act(bo, "decline", pinned)
    plan = root.get("/plan")
    expect plan_in(plan) == ["ann>i1 cy>i2 (pinned)"] and not plan.contains(`"is_confirmed":true`)

    _ = act(cy, "decline", plan.text_at("chains.0.id"))
    expect plan_in(root.get("/plan")) == ["dee>i1"]
  })
}

// What can happen to Ann's and Bo's pinned chain, and the plan that follows.
table Mishap      | plan: Str {
  bo_withdrawn    | "ann>i1 cy>i2 (pinned)"
  bo_absent       | "ann>i1 cy>i2 (pinned)"
  bo_booked       | "ann>i1 cy>i2 (pinned)"
  bo_dismissed    | "ann>i1 cy>i2 (pinned)"
  i2_canceled     | "ann>i1 (pinned)"
  ann_withdrawn   | "eve>i1"
  ann_unqualified | "eve>i1"
  ann_absent      | "bo>i2, eve>i1"
  i1_canceled     | ""
}

test "when a pinned chain ends, the named person is asked for again if they can be" {
  mishap = each(Mishap.all)
  with_server(() => {
    Team { root, .. } = team()
    pinned = ask_for(root, "ann", "i1").text_at("id")
    _ = match mishap {
      :bo_withdrawn => withdraw(root, "bo", pinned)
      :bo_absent =>
        scenes.upload(root, [scenes.absence("bo", "2027-03-02T00:00", "2027-03-03T00:00")])
      :bo_booked => book(root, [interview("i4", "c4", "2027-03-02T10:00", "coding:bo")])
      :bo_dismissed => root.delete("/people/bo")
      :i2_canceled => root.delete("/interviews/i2")
      :ann_withdrawn => withdraw(root, "ann", pinned)
      :ann_unqualified => set_profile(root, "ann", ["coding"], 5)
      :ann_absent =>
        scenes.upload(root, [scenes.absence("ann", "2027-03-02T00:00", "2027-03-03T00:00")])
      :i1_canceled => root.delete("/interviews/i1")
    }

    expect plan_in(root.get("/plan")).sorted().join(", ") == mishap.plan
  })
}

test "asking again displaces a chain unless it's firm, and a pin that's refused is forgotten" {
  is_firm = each(false, true)
  with_server(() => {
    Team { root, bo, cy, .. } = team()
    pinned = ask_for(root, "ann", "i1").text_at("id")
    _ = book(root, [interview("i4", "c4", "2027-03-02T10:00", "coding")])
    if is_firm {
      _ = act(cy, "confirm", cy.get("/me/offers").text_at("offers.0.chain"))
    }

    _ = act(bo, "decline", pinned)
    expect plan_in(root.get("/plan")).sorted().join(", ")
      == if is_firm { "cy>i4, eve>i1" } else { "ann>i1 cy>i2 (pinned), bo>i4" }

    _ = root.delete("/interviews/i4")
    expect plan_in(root.get("/plan")).has("eve>i1") == is_firm
  })
}

test "a pinned chain that lapses is asked for again, if its own seat is still to come" {
  with_server(() => {
    Team { root, .. } = team()
    _ = set_profile(root, "ann", ["coding", "design"], 2)
    _ = book(root, [
      interview("i4", "c4", "2027-03-04T10:00", "coding:ann"),
      interview("i5", "c5", "2027-03-05T10:00", "design"),
    ])

    expect ask_for(root, "ann", "i5").text_at("moves.1.takes.interview") == "i2"
    scenarios.move_clock(25h)
    expect scenarios.becomes_true(
      10s,
      () => plan_in(root.get("/plan")) == ["ann>i5 bo>i4 (pinned)"],
    )
  })
}

// Root is offered "a", Bo is offered "b", and they're at the same time.
fn with_two_offers() -> TestClient {
  root = scenes.log_in("root")
  _ = set_profile(root, "root", ["coding"], 5)
  scenes.enroll(root, "bo", ["coding"])
  for id in ["b", "a"] {
    _ = book(root, [interview(id, id, "2027-03-02T10:00", "coding")])
  }

  root
}

test "when two asks race for one person, exactly one gets them" {
  with_server(() => {
    root = with_two_offers()
    statuses =
      simulate(only: [], () => tasks.map_index(2, i => ask_for(root, "bo", ["a", "b"][i]).status()))
    expect statuses.sorted() == [200, 409]
    expect plan_in(root.get("/plan")).sorted().join(", ")
      == if statuses[0] == 200 { "bo>a (pinned), root>b" } else { "bo>b (pinned), root>a" }
  })
}

test "when an ask races with a confirmation, exactly one of them happens" {
  with_server(() => {
    root = with_two_offers()
    chain = root.get("/me/offers").text_at("offers.0.chain")
    statuses = simulate(
      only: [],
      () => tasks.all(
        () => ask_for(root, "bo", "a").status(),
        () => act(root, "confirm", chain).status(),
      ),
    )

    expect statuses is (200, 409) | (409, 204)
  })
}
