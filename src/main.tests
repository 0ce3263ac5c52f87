// Tests of the whole server, which find each route by themselves.
import server/access_test { Customer }
import server/request_search
import server/scenarios { anonymous }
import server/two_worlds
import ./scenes { absence, act, book, hire, interview, join, log_in, upload, with_server }

with scenarios

// The tools call this for two "customers", who here are teams on the same schedule. It leaves one
// chain committed, one ready and pinned, and one withdrawn.
fn set_up_team(name: Str) -> Customer {
  root = log_in("root")
  (lead, coordinator) =
    (join(root, "{name}-lead", "lead"), join(root, "{name}-cora", "coordinator"))
  ann = hire(root, "{name}-ann", [Text(name), "{name}-rare"], weekly_limit: 3)
  bo = hire(root, "{name}-bo", [Text(name)], weekly_limit: 3)
  _ = hire(root, "{name}-dee", ["{name}-rare"], weekly_limit: 3)
  for day in ["02", "03", "04"] {
    start = "2027-03-{day}T10:00"
    _ = book(coordinator, [
      interview("{name}-a{day}", "{name}-x{day}", start, "{name}-rare:{name}-dee"),
      interview("{name}-b{day}", "{name}-y{day}", start, "{name}:{name}-ann"),
    ])
  }

  _ = upload(coordinator, [absence("{name}-dee", "2027-03-02T00:00", "2027-03-05T00:00")])
  offers = bo.get("/me/offers")
  (first, second) = (offers.text_at("offers.0.chain"), offers.text_at("offers.1.chain"))
  for chain in [first, second] {
    for person in [ann, bo] { expect act(person, "confirm", chain).status() == 204 }
  }

  expect act(lead, "commit", first).status() == 200
  third = offers.text_at("offers.2.chain")
  expect scenes.withdraw(coordinator, "{name}-bo", third).status() == 200
  expect coordinator.post("/plan?interview={name}-a04", "").status() == 200
  expect coordinator.get("/interviews/{name}-a04/seats/0/options").status() == 200
  expect scenes.ask_for(coordinator, "{name}-ann", "{name}-a03").text_at("id") == second
  expect scenes.rename(coordinator, "{name}-b04", "{name}-kim").status() == 200
  Customer {
    people: [root, lead, coordinator, ann, bo],
    refused: [
      (lead, "/people/*"),
      (coordinator, "/people/*"),
      (coordinator, "/chains/:id/commit"),
      (
        ann,
        "/* except /me/* /chains/:id/confirm /chains/:id/decline /join /login /logout /healthz",
      ),
    ],
  }
}

test "each role is refused the routes that aren't for it" {
  set_time_limit(5m)
  access_test.run(with_server, set_up_team, [:shared("/*")])
}

// This fails if a request breaks a rule in state.stet, causes a panic or gets a 500.
test "no sequence of requests breaks a rule" (seed: request_search.Seed) {
  set_time_limit(5m)
  request_search.run(with_server, seed, set_up_team)
}

// Ann is asked to stand in for Dee. Cy is on the same panel, but the chain doesn't move him.
test "an interviewer can't tell that a colleague is away, or what the others are offered" {
  two_worlds.run(with_server, worlds => {
    root = log_in("root")
    cy = hire(root, "cy", ["coding"])
    for name in ["ann", "dee"] { _ = hire(root, name, ["design"]) }
    _ = book(root, [interview("a", "c1", "2027-03-02T10:00", "design:dee coding")])
    earlier = cy.get("/me/offers").text_at("offers.0.chain")
    expect act(cy, "confirm", earlier).status() == 204
    expect act(root, "commit", earlier).status() == 200

    plan = worlds.secretly(owner: root, outsiders: [cy, anonymous()], () => upload(root, [
      absence("dee", "2027-03-02T00:00", "2027-03-03T00:00"),
    ]))

    chain = plan.text_at("chains.0.id")
    for outsider in [cy, anonymous()] {
      for action in ["confirm", "decline", "commit"] { _ = act(outsider, action, chain) }
      _ = scenes.withdraw(outsider, "ann", chain)
      _ = outsider.get("/interviews/a/seats/0/options")
      _ = scenes.ask_for(outsider, "dee", "a")
      _ = scenes.rename(outsider, "a", "kim")
    }
  })
}

test "weeks are counted in the service's time zone" {
  (time_zone, status) = each(("UTC", 409), ("Australia/Sydney", 201))
  settings = ["ADMIN_NAME=root", "ADMIN_PASSWORD=root password", "TIME_ZONE={time_zone}"]
  scenarios.run(main, settings: settings, () => {
    root = log_in("root")
    _ = hire(root, "ann", ["coding"], weekly_limit: 1)

    // The second is on Sunday night in UTC, which is Monday morning in Sydney.
    interviews = [
      interview("a", "c1", "2027-03-02T01:00", "coding:ann"),
      interview("b", "c2", "2027-03-07T23:00", "coding:ann"),
    ]
    expect book(root, interviews).status() == status
  })
}

table body_for(route: Str) -> Str {
  "/people/:name/role"              => `{"role":"lead"}`
  "/interviewers/:name"             => `{"skills":[],"weekly_limit":1}`
  "/interviews/:id/candidate"       => `{"candidate":"kim"}`
  "/chains/:id/withdraw"            => `{"without":"ann"}`
  "/interviews/:id/seats/:seat/ask" => `{"interviewer":"ann"}`
  else                              => ""
}

test "every route that's given an unknown id says so, and changes nothing" {
  with_server(() => {
    root = scenes.offsite().root
    _ = book(root, [interview("canceled", "c3", "2027-03-03T10:00", "coding")])
    _ = root.delete("/interviews/canceled")
    rows = scenarios.stored_rows()

    // There's an interview called "design".
    ids: List<Text> = [
      "canceled",
      "desig",
      "design0",
      "Design",
      "design%20",
      "%20",
      "c1",
      "x".repeat(4_000),  // The server refuses an address of over 4,096 bytes.
    ]
    for (method, route) in scenarios.served_routes() + [("POST", "/plan?interview=:id")] {
      if not route.contains(":") { continue }
      for path in scenarios.fill_in_path(route.replace(":seat", "0"), ids) {
        reply = root.call(method, path, body_for(route))
        expect (route, reply.status()) == (route, 404) and reply.text_at("error") == "not_found"
      }
    }

    expect scenarios.stored_rows() == rows
  })
}
