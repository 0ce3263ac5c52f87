import server/scenarios
import ./scenes {
  Offsite, act, book, hire, interview, log_in, offsite, plan_in, set_profile, with_server,
}

with scenarios

test "each replacement sees and confirms only their own moves" {
  with_server(() => {
    Offsite { root, ann, bo, cy, chain } = offsite()
    offers = bo.get("/me/offers")
    expect offers.text_at("offers.0.chain") == chain and offers.int_at("offers.0.moves.size") == 1
    expect not offers.contains("design") and cy.get("/me/offers").int_at("offers.size") == 0

    for outsider in [cy, root] {
      expect act(outsider, "confirm", chain).status() == 404
      expect act(outsider, "decline", chain).status() == 404
    }

    for _ in 0..2 { expect act(ann, "confirm", chain).status() == 204 }
    expect root.get("/chains/{chain}").json_at("is_ready") == "false"
    expect act(bo, "confirm", chain).status() == 204
    expect root.get("/chains/{chain}").json_at("is_ready") == "true"
  })
}

test "a declined chain is worked out again without whoever declined" {
  with_server(() => {
    Offsite { root, ann, bo, cy, chain } = offsite()
    for person in [ann, bo] { _ = act(person, "confirm", chain) }
    expect act(bo, "decline", chain).status() == 204
    expect root.get("/chains/{chain}").text_at("ruled_out") == "bo"
    expect act(bo, "confirm", chain).text_at("error") == "declined"
    expect bo.get("/me/offers").int_at("offers.size") == 0

    plan = root.get("/plan")
    expect plan_in(plan) == ["ann>design cy>coding"]
    expect plan.json_at("chains.0.moves.0.is_confirmed") == "false"

    _ = act(cy, "decline", plan.text_at("chains.0.id"))
    expect plan_in(root.get("/plan")) == ["design: no_chain"]
  })
}

test "a coordinator can go on without someone who doesn't answer" {
  with_server(() => {
    Offsite { root, ann, chain, .. } = offsite()
    expect scenes.withdraw(ann, "bo", chain).status() == 403
    expect scenes.withdraw(root, "cy", chain).text_at("error") == "not_asked"
    expect plan_in(scenes.withdraw(root, "bo", chain)) == ["ann>design cy>coding"]
    expect root.get("/chains/{chain}").text_at("status") == "withdrawn"
  })
}

test "a chain is rerouted to fill another seat only while nobody has confirmed it" {
  is_confirmed = each(false, true)
  with_server(() => {
    root = log_in("root")
    ann = hire(root, "ann", ["coding", "design"])
    _ = hire(root, "bo", ["coding"])
    _ = book(root, [interview("a", "c1", "2027-03-02T10:00", "coding")])
    if is_confirmed {
      _ = act(ann, "confirm", root.get("/plan").text_at("chains.0.id"))
    }

    _ = book(root, [interview("b", "c2", "2027-03-02T10:00", "design")])
    expect plan_in(root.get("/plan")).sorted().join(", ")
      == if is_confirmed { "ann>a, b: no_chain" } else { "ann>b, bo>a" }
  })
}

test "when only one of two chains still fits, the confirmed one is kept" {
  with_server(() => {
    root = log_in("root")
    ann = hire(root, "ann", ["coding"])
    _ = book(root, [
      interview("a", "c1", "2027-03-02T10:00", "coding"),
      interview("b", "c2", "2027-03-03T10:00", "coding"),
    ])
    _ = act(ann, "confirm", root.get("/plan").text_at("chains.1.id"))
    _ = set_profile(root, "ann", ["coding"], 1)
    expect plan_in(root.get("/plan")) == ["ann>b", "a: no_chain"]
  })
}

test "someone who moves twice gets one offer" {
  with_server(() => {
    root = log_in("root")
    ann = hire(root, "ann", ["coding", "design", "systems"])
    _ = hire(root, "bo", ["coding", "systems"])
    _ = book(root, [
      interview("empty", "c1", "2027-03-02T10:00", "design"),
      interview("a", "c1", "2027-03-02T12:00", "coding:ann"),
      interview("b", "c2", "2027-03-02T12:00", "systems:bo"),
    ])

    offers = ann.get("/me/offers")
    expect offers.int_at("offers.size") == 1 and offers.int_at("offers.0.moves.size") == 2
  })
}
