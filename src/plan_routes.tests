import server/scenarios { becomes_true, move_clock }
import ./scenes {
  Offsite, absence, book, hire, interview, log_in, offsite, panel, plan_in, remove_absence,
  set_profile, upload, with_server,
}

with scenarios

test "a chain is only a preview, which shows what each person takes and leaves" {
  with_server(() => {
    Offsite { root, ann, chain, .. } = offsite()
    shown = root.get("/chains/{chain}")
    expect shown.text_at("moves.0.takes.start") == "2027-03-02T10:00:00.000Z"
    expect shown.text_at("moves.0.leaves.interview") == "coding"
    expect not shown.json_at("moves.1").contains("leaves")
    expect panel(root, "design") == "-" and panel(root, "coding") == "ann"
    expect root.post("/plan", "").text_at("chains.0.id") == chain
    expect ann.get("/plan").status() == 403 and ann.get("/chains/{chain}").status() == 403
  })
}

test "the plan follows bookings, skills, cancellations and absences" {
  with_server(() => {
    Offsite { root, chain, .. } = offsite()
    _ = book(root, [interview("extra", "c3", "2027-03-02T10:30", "coding:bo")])
    expect plan_in(root.get("/plan")) == ["ann>design cy>coding"]
    expect root.get("/chains/{chain}").text_at("status") == "outdated"

    _ = set_profile(root, "cy", [], 5)
    expect plan_in(root.get("/plan")) == ["design: no_chain"]
    expect root.get("/plan").text_at("unfilled.0.dropped_out") == "dee"

    remove_absence(root)
    expect plan_in(root.get("/plan")) == ["dee>design"]

    _ = root.delete("/interviews/design")
    expect plan_in(root.get("/plan")).is_empty()
  })
}

test "a chain lapses by itself when its interview begins" {
  with_server(() => {
    Offsite { root, chain, .. } = offsite()
    move_clock(25h)
    expect becomes_true(10s, () => root.get("/chains/{chain}").text_at("status") == "outdated")
    expect plan_in(root.get("/plan")).is_empty()
  })
}

test "an absence that was a mistake is undone, unless someone has confirmed its chain" {
  is_confirmed = each(false, true)
  with_server(() => {
    Offsite { root, ann, chain, .. } = offsite()
    if is_confirmed { _ = scenes.act(ann, "confirm", chain) }
    remove_absence(root)
    expected = if is_confirmed { "ann>design bo>coding" } else { "dee>design" }
    expect plan_in(root.get("/plan")) == [expected]
  })
}

test "someone who is back is offered their own seat, and not another that nobody could fill" {
  with_server(() => {
    root = log_in("root")
    for name in ["dee", "eve"] { _ = hire(root, name, ["design"], weekly_limit: 1) }
    _ = book(root, [
      interview("eves", "c1", "2027-03-02T10:00", "design:eve"),
      interview("dees", "c2", "2027-03-03T10:00", "design:dee"),
    ])

    _ = upload(root, [
      absence("dee", "2027-03-02T00:00", "2027-03-04T00:00"),
      absence("eve", "2027-03-02T00:00", "2027-03-05T00:00"),
    ])
    remove_absence(root)
    expect plan_in(root.get("/plan")) == ["dee>dees", "eves: no_chain"]
  })
}

test "someone who is back gets their seat as soon as they aren't needed for a colleague's" {
  with_server(() => {
    root = log_in("root")
    _ = hire(root, "bo", ["coding"])
    _ = hire(root, "dee", ["coding", "design"], weekly_limit: 1)
    _ = hire(root, "eve", ["design"])
    _ = book(root, [
      interview("dees", "c1", "2027-03-02T10:00", "coding:dee"),
      interview("eves", "c2", "2027-03-03T10:00", "design:eve"),
    ])

    _ = upload(root, [
      absence("dee", "2027-03-02T00:00", "2027-03-03T00:00"),
      absence("eve", "2027-03-03T00:00", "2027-03-04T00:00"),
    ])
    for expected in ["bo>dees, dee>eves", "dee>dees, eve>eves"] {
      remove_absence(root)
      expect plan_in(root.get("/plan")).join(", ") == expected
    }
  })
}

test "someone who is back is offered another seat in place of their own, if that fills both" {
  with_server(() => {
    root = log_in("root")
    scenes.enroll(root, "bo", ["coding"])
    scenes.enroll(root, "dee", ["coding", "design"], weekly_limit: 1)
    _ = book(root, [interview("i1", "c1", "2040-03-06T10:00", "coding:dee")])
    earlier = upload(root, [absence("dee", "2040-03-05T00:00", "2040-03-12T00:00")])
    expect plan_in(earlier) == ["bo>i1"]
    _ = book(root, [interview("i2", "c2", "2040-03-07T10:00", "design")])
    expect plan_in(root.get("/plan")) == ["bo>i1", "i2: nobody_available"]

    remove_absence(root)
    plan = root.get("/plan")
    expect plan_in(plan) == ["bo>i1", "dee>i2"]
    expect plan.text_at("chains.0.id") == earlier.text_at("chains.0.id")
  })
}

test "a harder search is only made for an interview that exists" {
  with_server(() => {
    root = log_in("root")
    _ = book(root, [
      interview("i1", "c1", "2027-03-02T10:00", "coding"),
      interview("over", "c2", "2027-03-01T07:00", "coding"),
    ])
    plan = root.get("/plan").body

    refused = root.post("/plan?interview=nope", "")
    expect refused.status() == 404 and refused.text_at("error") == "not_found"
    expect root.get("/plan").body == plan
    for query in ["?interview=i1", "?interview=over", "?interview=", ""] {
      expect root.post("/plan{query}", "").status() == 200
    }
  })
}

// Al has to leave a coding seat to take an ml one. The search reaches Zed, who can take it over,
// only after it has been through a team of 60 whose weeks are full.
test "lunch hours in later weeks don't cost a seat its chain of three moves" {
  set_time_limit(120s)
  with_server(() => {
    root = log_in("root")
    team = List.filled_by(60, i => "p{i.zero_pad(2)}")
    for name in team { scenes.enroll(root, name, ["coding"], weekly_limit: 10) }
    scenes.enroll(root, "zed", ["coding", "design"], weekly_limit: 1)
    scenes.enroll(root, "al", ["coding", "ml"], weekly_limit: 1)
    scenes.enroll(root, "zoe", ["design"], weekly_limit: 1)

    monday = scenes.moment("2040-03-05T00:00")
    seats = team.flat_map(name => List.filled_by(10, i => {
      scenes.interview_at("{name}-{i}", "{name}-{i}", monday + 9h + 8h * i, "coding:{name}")
    }))

    expect book(
      root,
      seats + [
        scenes.interview_at("zeds", "c1", monday + 12h, "design:zed"),
        scenes.interview_at("als", "c2", monday + 14h, "coding:al"),
      ],
    ).status() == 201

    lunches = team.flat_map(name => List.filled_by(160, day => {
      noon = monday + 24h * (7 + day) + 12h
      scenes.absence_at(name, noon, noon + 1h)
    }))

    for batch in lunches.chunks(1_000) { expect upload(root, copy batch).status() == 200 }
    _ = book(root, [scenes.interview_at("ml", "c3", monday + 40h, "ml")])
    expect plan_in(root.get("/plan")) == ["al>ml zed>als zoe>zeds"]

    expect scenes.ask_for(root, "al", "ml").status() == 200
    expect plan_in(root.get("/plan")) == ["al>ml zed>als zoe>zeds (pinned)"]
  })
}
