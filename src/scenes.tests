// Helpers for the tests that run the real server on a simulated network, disk and clock. A scene
// starts on Monday 2027-03-01, just after 09:00 UTC.
import json
import server/scenarios { TestClient, anonymous, as_user }
import ./main

pub fn with_server(scene: fn()) {
  scenarios.run(main.main, settings: ["ADMIN_NAME=root", "ADMIN_PASSWORD=root password"], scene)
}

pub fn log_in(name: Str) -> TestClient {
  as_user(name)
    .with_login(anonymous().post("/login", "name={name}&password={name}+password", :form))
}

// Has the admin invite someone, who joins and logs in.
pub fn join(admin: TestClient, name: Str, role: Str = "interviewer") -> TestClient {
  code = admin.post("/people", json.object().put("name", name).finish()).text_at("code")
  form = json.object().put("code", code).put("password", "{name} password").finish()
  expect anonymous().post("/join", form).status() == 204
  expect admin.put("/people/{name}/role", json.object().put("role", role).finish()).status() == 204
  log_in(name)
}
