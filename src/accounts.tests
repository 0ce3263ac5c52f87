import server/scenarios { anonymous }
import ./scenes { with_server }

with scenarios

test "an invitation works once, and can't reopen an account" {
  with_server(() => {
    root = scenes.log_in("root")
    code = root.post("/people", `{"name":"ann"}`).text_at("code")
    form = json.object().put("code", code).put("password", "ann password").finish()
    expect anonymous().post("/join", form).status() == 204
    expect anonymous().post("/join", form.replace("ann password", "stolen words")).status() == 403
    expect root.post("/people", `{"name":"ann"}`).status() == 409
    expect scenes.log_in("ann").post("/logout", "").status() == 204
  })
}

test "a code ends when its account is dismissed or given another" {
  is_dismissed = each(false, true)
  with_server(() => {
    root = scenes.log_in("root")
    code = root.post("/people", `{"name":"ann"}`).text_at("code")
    _ = if is_dismissed { root.delete("/people/ann") } else { root.post("/people/ann/reset", "") }
    form = json.object().put("code", code).put("password", "ann password").finish()
    expect anonymous().post("/join", form).status() == 403
  })
}

test "the code of an invitation or a reset expires after 7 days" {
  is_reset = each(false, true)
  (age, status) = each((7 * 24h - 1m, 204), (7 * 24h + 1m, 403))
  with_server(() => {
    root = scenes.log_in("root")
    invited = root.post("/people", `{"name":"ann"}`)
    reply = if is_reset { root.post("/people/ann/reset", "") } else { invited }
    scenarios.move_clock(age)
    form = json.object().put("code", reply.text_at("code")).put("password", "ann password").finish()
    expect anonymous().post("/join", form).status() == status
  })
}

test "a role applies at once, and only an admin gives one" {
  with_server(() => {
    root = scenes.log_in("root")
    (ann, lee) = (scenes.join(root, "ann"), scenes.join(root, "lee", "lead"))
    expect ann.get("/interviewers").status() == 403
    expect lee.put("/people/ann/role", `{"role":"coordinator"}`).status() == 403
    expect lee.post("/people", `{"name":"bo"}`).status() == 403

    expect root.put("/people/ann/role", `{"role":"coordinator"}`).status() == 204
    expect ann.get("/interviewers").int_at("interviewers.size") == 0
  })
}

test "someone who is dismissed loses their session, their seats and their offers" {
  with_server(() => {
    scenes.Offsite { root, ann, bo, chain, .. } = scenes.offsite()
    _ = scenes.act(bo, "confirm", chain)
    expect root.delete("/people/bo").status() == 204
    expect bo.get("/me/offers").status() == 401
    expect scenes.plan_in(root.get("/plan")) == ["ann>design cy>coding"]
    expect scenes.set_profile(root, "bo", ["coding"], 5).text_at("error") == "dismissed"

    expect root.delete("/people/ann").status() == 204
    expect ann.get("/me/seats").status() == 401
    expect scenes.plan_in(root.get("/plan")) == ["cy>coding", "design: nobody_available"]
    expect root.delete("/people/root").status() == 403
  })
}

test "a reset ends the old password and its sessions, and lets a dismissed person back in" {
  is_dismissed = each(false, true)
  with_server(() => {
    root = scenes.log_in("root")
    ann = scenes.join(root, "ann")
    if is_dismissed { _ = root.delete("/people/ann") }
    code = root.post("/people/ann/reset", "").text_at("code")
    expect ann.get("/me/seats").status() == 401
    expect anonymous().post("/login", `{"name":"ann","password":"ann password"}`).status() == 401

    form = json.object().put("code", code).put("password", "another password").finish()
    expect anonymous().post("/join", form).status() == 204
    expect anonymous().post("/login", `{"name":"ann","password":"another password"}`).status()
      == 200
  })
}

test "another spelling of an interviewer's name doesn't reach their account" {
  with_server(() => {
    scenes.Offsite { root, ann, .. } = scenes.offsite()
    expect root.delete("/people/Ann").status() == 404
    expect root.post("/people/Ann/reset", "").status() == 404
    expect root.put("/people/Ann/role", `{"role":"lead"}`).status() == 404
    expect ann.get("/me/seats").int_at("seats.size") == 1
  })
}

// Each account, as in "ann lead" or "bo interviewer dismissed".
fn people_seen_by(admin: scenarios.TestClient) -> List<Text> {
  listed = json.parse(admin.get("/people").body)
  var lines = List<Text>()
  for person in listed.at("people").items() {
    mark = if person.at("is_dismissed").bool() { " dismissed" } else { "" }
    lines.push("{person.at("name").text()} {person.at("role").text()}{mark}")
  }

  lines
}

test "only an admin lists the accounts, which include the invited and the dismissed" {
  with_server(() => {
    scenes.Team { root, cy, .. } = scenes.team()
    expect root.post("/people", `{"name":"gil"}`).status() == 201
    expect root.delete("/people/flo").status() == 204
    expect people_seen_by(root) == [
      "ann interviewer",
      "bo interviewer",
      "cy interviewer",
      "dee interviewer",
      "eve interviewer",
      "flo interviewer dismissed",
      "gil interviewer",
      "root admin",
    ]

    for role in ["coordinator", "lead"] {
      _ = root.put("/people/cy/role", json.object().put("role", role).finish())
      expect people_seen_by(root)[2] == "cy {role}" and cy.get("/people").status() == 403
    }
  })
}

test "every kind of admin is listed as an admin" {
  with_server(() => {
    bea = scenes.join(scenes.log_in("root"), "bea", "admin")
    scenarios.start(["ADMIN_NAME=Ops@example.com", "ADMIN_PASSWORD=another password"])
    expect people_seen_by(bea) == ["Ops@example.com admin", "bea admin", "root admin"]
  })
}
