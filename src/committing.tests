import json
import tasks
import server/scenarios { TestClient, anonymous, kill, move_clock, start }
import ./chain { Chain }
import ./scenes {
  Offsite, absence, act, interview, join, offsite, panel, plan_in, set_profile, upload, with_server,
}
import ./worlds { book, hire, hour, slot }

with scenarios

fn panels(by: TestClient) -> Text { "{panel(by, "design")} {panel(by, "coding")}" }

fn confirmed_offsite() -> Offsite {
  scene = offsite()
  for person in [scene.ann, scene.bo] { expect act(person, "confirm", scene.chain).status() == 204 }
  scene
}

test "a lead commits a chain once everyone has confirmed it, and only the panels change" {
  with_server(() => {
    scene = offsite()
    Offsite { root, ann, bo, chain, .. } = scene
    (lead, coordinator) = (join(root, "lee", "lead"), join(root, "cora", "coordinator"))
    before = root.get("/interviews").body

    _ = act(ann, "confirm", chain)
    expect act(lead, "commit", chain).text_at("error") == "not_confirmed"
    _ = act(bo, "confirm", chain)
    for other in [ann, coordinator] { expect act(other, "commit", chain).status() == 403 }
    expect act(lead, "commit", chain).text_at("status") == "committed"

    kill()
    start([])
    expect root.get("/interviews").body == before.replace(`"ann"`, `"bo"`).replace("null", `"ann"`)
    expect plan_in(root.get("/plan")).is_empty()
    expect act(lead, "commit", chain).text_at("error") == "committed"
    expect act(bo, "decline", chain).text_at("error") == "committed"
  })
}

test "a confirmed chain can't be committed once someone in it is absent, or its time has come" {
  is_late = each(false, true)
  with_server(() => {
    scene = confirmed_offsite()
    if is_late {
      move_clock(25h)
    } else {
      _ = upload(scene.root, [absence("bo", "2027-03-02T00:00", "2027-03-03T00:00")])
    }

    expect act(scene.root, "commit", scene.chain).text_at("error") == "outdated"
    expect panels(scene.root) == "- ann"
  })
}

data Swap { root: TestClient, bo: TestClient, chain: Text }

// A confirmed chain, in which root takes "design" and Bo takes root's "coding". It's set up in as
// few calls as it can be, since the shorter a race's run is, the more orders are tried.
fn confirmed_swap() -> Swap {
  root = scenes.log_in("root")
  code = root.post("/people", `{"name":"bo"}`).text_at("code")
  _ = anonymous()
    .post("/join", json.object().put("code", code).put("password", "bo password").finish())
  bo = scenes.log_in("bo")
  _ = set_profile(root, "root", ["coding", "design"], 5)
  _ = set_profile(root, "bo", ["coding"], 5)
  _ = scenes.book(root, [
    interview("design", "c1", "2027-03-02T10:00", "design"),
    interview("coding", "c2", "2027-03-02T10:00", "coding:root"),
  ])

  chain = bo.get("/me/offers").text_at("offers.0.chain")
  for person in [root, bo] { expect act(person, "confirm", chain).status() == 204 }
  Swap { root, bo, chain }
}

test "when a commit races with a decline and another commit, exactly one of them happens" {
  with_server(() => {
    Swap { root, bo, chain } = confirmed_swap()
    calls = [(root, "commit"), (bo, "decline"), (root, "commit")]
    statuses =
      simulate(only: [], () => tasks.map_index(3, i => act(calls[i].0, calls[i].1, chain).status()))
    expect statuses.count(status => status == 409) == 2
    expect panels(root) == if statuses.has(200) { "root bo" } else { "- root" }
  })
}

test "when a commit races with a booking, nobody is double-booked" {
  with_server(() => {
    Swap { root, chain, .. } = confirmed_swap()
    (committed, booked) = simulate(
      only: [],
      () => tasks.all(
        () => act(root, "commit", chain).status(),
        () => scenes.book(root, [interview("extra", "c3", "2027-03-02T10:00", "coding:bo")])
          .status(),
      ),
    )

    expect (committed, booked) is (200, 409) | (409, 201)
  })
}

// Each other write that bears on a commit. The columns say how things end if the commit comes first
// or second: the commit's status, the other's, and who is then on the "coding" panel.
table Rival    | commit_first: Str | commit_second: Str {
  withdrawal   | "200 409 bo"      | "409 200 root"
  absence      | "200 200 -"       | "409 200 root"
  lower_limit  | "200 409 bo"      | "409 200 root"
  lost_skill   | "200 200 -"       | "409 200 root"
  dismissal    | "200 204 -"       | "409 204 root"
  cancellation | "200 204 bo"      | "409 204 root"
  correction   | "200 200 bo"      | "409 200 root"
}

fn send(rival: Rival, swap: Swap) -> Int {
  root = swap.root
  reply = match rival {
    :withdrawal => scenes.withdraw(root, "bo", swap.chain)
    :absence => upload(root, [absence("bo", "2027-03-02T00:00", "2027-03-03T00:00")])
    :lower_limit => set_profile(root, "bo", ["coding"], 0)
    :lost_skill => set_profile(root, "bo", [], 5)
    :dismissal => root.delete("/people/bo")
    :cancellation => root.delete("/interviews/design")
    :correction => scenes.rename(root, "coding", "kim")
  }

  reply.status()
}

test "a commit and another write end as expected in either order" {
  (rival, is_commit_first) = (each(Rival.all), each(true, false))
  with_server(() => {
    swap = confirmed_swap()
    earlier = if is_commit_first { none } else { some(send(rival, swap)) }
    committed = act(swap.root, "commit", swap.chain).status()
    other = earlier else send(rival, swap)
    expect "{committed} {other} {panel(swap.root, "coding")}"
      == if is_commit_first { rival.commit_first } else { rival.commit_second }
  })
}

test "when a commit races with another write, they end as if one came first" {
  rival = each(Rival.all)
  with_server(() => {
    swap = confirmed_swap()
    (committed, other) = simulate(
      only: [],
      () => tasks.all(() => act(swap.root, "commit", swap.chain).status(), () => send(rival, swap)),
    )
    ending = "{committed} {other} {panel(swap.root, "coding")}"
    expect ending == rival.commit_first or ending == rival.commit_second
  })
}

test "whatever fails, a chain is committed whole or not at all" {
  with_server(() => {
    scene = confirmed_offsite()
    reply = simulate(() => act(scene.root, "commit", scene.chain))
    is_committed = scene.root.get("/chains/{scene.chain}").text_at("status") == "committed"
    expect is_committed or reply.end is not :status(200)
    expect panels(scene.root) == if is_committed { "ann bo" } else { "- ann" }
  })
}

// Commits a chain that the planner didn't make, and returns the code that it's refused with.
fn refusal_of(takers: List<(Name, Text)>) -> Text {
  var state = State {}
  for name in ["ann", "bo"] { hire(edit state, name, "coding") }
  book(edit state, "empty", slot("c1", 10), "coding")
  book(edit state, "anns", slot("c2", 10), "coding:ann")
  moves = takers.map(((interviewer, id)) => {
    seat = state.seats.get((id, 0)) else panic("no such seat")
    Move { seat: (id, 0), slot: seat.slot, skill: seat.skill, interviewer }
  })

  state.chains.insert("bad", Chain { moves, confirmed_by: ["ann", "bo"] })
  commit(edit state, "bad", hour(0)) catch e { return e.client_code() }
  "none"
}

test "a wrong chain is refused even if it's confirmed" {
  expect refusal_of([("ann", "empty"), ("bo", "anns")]) == "none"
  expect refusal_of([("ann", "empty")]) == "double_booked"
  expect refusal_of([("bo", "anns")]) == "outdated"
  expect refusal_of([("bo", "empty"), ("ann", "anns")]) == "outdated"
}
