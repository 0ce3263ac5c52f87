import tasks
import server/scenarios { kill, move_clock, start }
import ./chain { Chain }
import ./scenes { Offsite, absence, act, join, offsite, panel, plan_in, upload, with_server }
import ./worlds { book, hire, hour, slot }

with scenarios

fn panels(scene: Offsite) -> Text {
  "{panel(scene.root, "design")} {panel(scene.root, "coding")}"
}

fn confirmed_offsite() -> Offsite {
  scene = offsite()
  for person in [scene.ann, scene.bo] { expect act(person, "confirm", scene.chain).status() == 204 }
  scene
}

test "a lead commits a chain once everyone has confirmed it, and only the panels change" {
  with_server(() => {
    scene = offsite()
    Offsite { root, ann, bo, chain, .. } = scene
    (lead, coordinator) = (join(root, "lee", "lead"), join(root, "cora", "coordinator"))
    before = root.get("/interviews").body

    _ = act(ann, "confirm", chain)
    expect act(lead, "commit", chain).text_at("error") == "not_confirmed"
    _ = act(bo, "confirm", chain)
    for other in [ann, coordinator] { expect act(other, "commit", chain).status() == 403 }
    expect act(lead, "commit", chain).text_at("status") == "committed"

    kill()
    start([])
    expect root.get("/interviews").body == before.replace(`"ann"`, `"bo"`).replace("null", `"ann"`)
    expect plan_in(root.get("/plan")).is_empty()
    expect act(lead, "commit", chain).text_at("error") == "committed"
    expect act(bo, "decline", chain).text_at("error") == "committed"
  })
}

test "a confirmed chain can't be committed once someone in it is absent, or its time has come" {
  is_late = each(false, true)
  with_server(() => {
    scene = confirmed_offsite()
    if is_late {
      move_clock(25h)
    } else {
      _ = upload(scene.root, [absence("bo", "02T00:00", "03T00:00")])
    }

    expect act(scene.root, "commit", scene.chain).text_at("error") == "outdated"
    expect panels(scene) == "- ann"
  })
}

test "when a commit races with a decline and another commit, exactly one of them happens" {
  with_server(() => {
    scene = confirmed_offsite()
    calls = [(scene.root, "commit"), (scene.bo, "decline"), (scene.root, "commit")]
    statuses = simulate(
      only: [],
      () => tasks.map_index(3, i => act(calls[i].0, calls[i].1, scene.chain).status()),
    )
    expect statuses.count(status => status == 409) == 2
    expect panels(scene) == if statuses.has(200) { "ann bo" } else { "- ann" }
  })
}

test "when a commit races with a booking, nobody is double-booked" {
  with_server(() => {
    scene = confirmed_offsite()
    (committed, booked) = simulate(
      only: [],
      () => tasks.all(
        () => act(scene.root, "commit", scene.chain).status(),
        () => scenes.book(scene.root, [scenes.interview("extra", "c3", "02T10:00", "coding:bo")])
          .status(),
      ),
    )

    expect (committed, booked) is (200, 409) | (409, 201)
  })
}

test "whatever fails, a chain is committed whole or not at all" {
  with_server(() => {
    scene = confirmed_offsite()
    reply = simulate(() => act(scene.root, "commit", scene.chain))
    is_committed = scene.root.get("/chains/{scene.chain}").text_at("status") == "committed"
    expect is_committed or reply.end is not :status(200)
    expect panels(scene) == if is_committed { "ann bo" } else { "- ann" }
  })
}

// Commits a chain that the planner didn't make, and returns the code that it's refused with.
fn refusal_of(takers: List<(Name, Text)>) -> Text {
  var state = State {}
  for name in ["ann", "bo"] { hire(edit state, name, "coding") }
  book(edit state, "empty", slot("c1", 10), "coding")
  book(edit state, "anns", slot("c2", 10), "coding:ann")
  moves = takers.map(((interviewer, id)) => {
    seat = state.seats.get((id, 0)) else panic("no such seat")
    Move { seat: (id, 0), slot: seat.slot, skill: seat.skill, interviewer }
  })

  state.chains.insert("bad", Chain { moves, confirmed_by: ["ann", "bo"] })
  commit(edit state, "bad", hour(0)) catch e { return e.client_code() }
  "none"
}

test "a wrong chain is refused even if it's confirmed" {
  expect refusal_of([("ann", "empty"), ("bo", "anns")]) == "none"
  expect refusal_of([("ann", "empty")]) == "double_booked"
  expect refusal_of([("bo", "anns")]) == "outdated"
  expect refusal_of([("bo", "empty"), ("ann", "anns")]) == "outdated"
}
