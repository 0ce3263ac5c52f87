// Helpers for the tests that run the real server on a simulated network, disk and clock. A scene
// starts on Monday 2027-03-01, just after 09:00 UTC.
import json
import time
import server/scenarios { Reply, TestClient, anonymous, as_user }
import ./main

pub fn with_server(scene: fn()) {
  scenarios.run(main.main, settings: ["ADMIN_NAME=root", "ADMIN_PASSWORD=root password"], scene)
}

pub fn log_in(name: Str) -> TestClient {
  as_user(name)
    .with_login(anonymous().post("/login", "name={name}&password={name}+password", :form))
}

// Has the admin invite someone, who joins and logs in.
pub fn join(admin: TestClient, name: Str, role: Str = "interviewer") -> TestClient {
  code = admin.post("/people", json.object().put("name", name).finish()).text_at("code")
  form = json.object().put("code", code).put("password", "{name} password").finish()
  expect anonymous().post("/join", form).status() == 204
  expect admin.put("/people/{name}/role", json.object().put("role", role).finish()).status() == 204
  log_in(name)
}

pub fn set_profile(by: TestClient, name: Str, skills: List<Text>, weekly_limit: Int) -> Reply {
  profile = json.object().put("skills", skills).put("weekly_limit", weekly_limit).finish()
  by.put("/interviewers/{name}", profile)
}

// Adds an interviewer, and returns their client.
pub fn hire(admin: TestClient, name: Str, skills: List<Text>, weekly_limit: Int = 5) -> TestClient {
  client = join(admin, name)
  expect set_profile(admin, name, skills, weekly_limit).status() == 200
  client
}

// Adds an interviewer who never logs in, which is much quicker.
pub fn enroll(admin: TestClient, name: Str, skills: List<Text>, weekly_limit: Int = 5) {
  expect admin.post("/people", json.object().put("name", name).finish()).status() == 201
  expect set_profile(admin, name, skills, weekly_limit).status() == 200
}

// Reads a time in UTC, such as "2027-03-02T10:00". The other helpers read theirs by this.
pub fn moment(text: Str) -> Moment { time.parse("{text}:00Z") else panic("bad time") }

// The JSON for an interview of an hour. Its panel is written as "coding:ann design:bo coding".
pub fn interview(id: Str, candidate: Str, start: Str, panel: Str) -> Text {
  interview_at(id, candidate, moment(start), panel)
}

pub fn interview_at(
  id: Str,
  candidate: Str,
  start: Moment,
  panel: Str,
  length: Duration = 1h,
) -> Text {
  seats = panel.words().map(word => {
    (skill, name) = word.cut(':')
    json.object().put("skill", skill).put("interviewer", name).finish()
  })

  head = json.object()
    .put("id", id)
    .put("candidate", candidate)
    .put("start", start)
    .put("end", start + length)
    .finish()
  head.trim_suffix("}") + `,"seats":[` + seats.join(",") + "]}"
}

pub fn book(by: TestClient, interviews: List<Text>) -> Reply {
  by.post("/interviews", `{"interviews":[` + interviews.join(",") + "]}")
}

pub fn absence(name: Str, start: Str, end: Str) -> Text {
  absence_at(name, moment(start), moment(end))
}

pub fn absence_at(name: Str, start: Moment, end: Moment) -> Text {
  json.object().put("interviewer", name).put("start", start).put("end", end).finish()
}

pub fn upload(by: TestClient, absences: List<Text>) -> Reply {
  by.post("/absences", `{"absences":[` + absences.join(",") + "]}")
}

// Removes the absence that ends next.
pub fn remove_absence(by: TestClient) {
  id = by.get("/absences").text_at("absences.0.id")
  expect by.delete("/absences/{id}").status() == 204
}

// Who is on an interview's panel, as in "ann - bo", where a dash is an empty seat.
pub fn panel(by: TestClient, id: Str) -> Text {
  shown = json.parse(by.get("/interviews/{id}").body)
  var names = List<Text>()
  for seat in shown.at("seats").items() { names.push(seat.at("interviewer").opt_text() else "-") }
  names.join(" ")
}

// The plan in a reply, as in ["ann>a bo>b", "cy>c (pinned)", "d: no_chain"], with its chains first.
pub fn plan_in(reply: Reply) -> List<Text> {
  plan = json.parse(reply.body)
  var lines = List<Text>()
  for chain in plan.at("chains").items() {
    var moves = List<Text>()
    for move in chain.at("moves").items() {
      moves.push("{move.at("interviewer").text()}>{move.at("takes").at("interview").text()}")
    }

    if chain.at("is_pinned").bool() { moves.push("(pinned)") }
    lines.push(moves.join(" "))
  }

  for row in plan.at("unfilled").items() {
    lines.push("{row.at("seat").at("interview").text()}: {row.at("reason").text()}")
  }

  lines
}

// Each option for a seat, as in "ann 1/5 absent double_booked", with their load and their limit.
pub fn options_of(by: TestClient, id: Str, seat: Int = 0) -> List<Text> {
  listed = json.parse(by.get("/interviews/{id}/seats/{seat}/options").body)
  var lines = List<Text>()
  for option in listed.at("options").items() {
    (load, limit) = (option.at("load").int(), option.at("weekly_limit").int())
    var line = "{option.at("interviewer").text()} {load}/{limit}"
    for obstacle in option.at("obstacles").items() { line.add(" {obstacle.text()}") }
    lines.push(line)
  }

  lines
}

// A refusal's status, its code and any field, as in "409 double_booked candidate".
pub fn refusal(reply: Reply) -> Text {
  var line = "{reply.status()} {reply.text_at("error")}"
  if json.parse(reply.body).at("field").opt_text() is some(field) { line.add(" {field}") }
  line
}

pub data Offsite { root: TestClient, ann: TestClient, bo: TestClient, cy: TestClient, chain: Text }

// Dee is away for "design". Only Ann can stand in, and then Bo or Cy has to take her "coding",
// which is at the same time. The chain that's proposed asks Bo.
pub fn offsite() -> Offsite {
  root = log_in("root")
  ann = hire(root, "ann", ["coding", "design"])
  (bo, cy) = (hire(root, "bo", ["coding"]), hire(root, "cy", ["coding"]))
  _ = hire(root, "dee", ["design"])
  _ = book(root, [
    interview("design", "c1", "2027-03-02T10:00", "design:dee"),
    interview("coding", "c2", "2027-03-02T10:00", "coding:ann"),
  ])

  plan = upload(root, [absence("dee", "2027-03-02T00:00", "2027-03-04T00:00")])
  expect plan_in(plan) == ["ann>design bo>coding"]
  Offsite { root, ann, bo, cy, chain: plan.text_at("chains.0.id") }
}

pub data Team {
  root: TestClient,
  ann: TestClient,
  bo: TestClient,
  cy: TestClient,
  eve: TestClient,
  chain: Text,
}

// Dee is away for "i1", which `chain` offers to Eve. Ann could take it too, if Bo or Cy took her
// "i2". Flo has the skill, but a limit of 0, so with her it's never `nobody_available`.
pub fn team(has_flo: Bool = true) -> Team {
  root = log_in("root")
  ann = hire(root, "ann", ["coding", "design"])
  (bo, cy) = (hire(root, "bo", ["coding"]), hire(root, "cy", ["coding"]))
  _ = hire(root, "dee", ["design"])
  eve = hire(root, "eve", ["design"])
  if has_flo { _ = hire(root, "flo", ["design"], weekly_limit: 0) }
  _ = book(root, [
    interview("i1", "c1", "2027-03-02T10:00", "design:dee"),
    interview("i2", "c2", "2027-03-02T10:00", "coding:ann"),
    interview("i3", "c3", "2027-03-02T14:00", "coding:cy"),
  ])

  plan = upload(root, [absence("dee", "2027-03-02T00:00", "2027-03-03T00:00")])
  expect plan_in(plan) == ["eve>i1"]
  Team { root, ann, bo, cy, eve, chain: plan.text_at("chains.0.id") }
}

// Confirms, declines or commits a chain.
pub fn act(by: TestClient, action: Str, chain: Str) -> Reply {
  by.post("/chains/{chain}/{action}", "")
}

pub fn ask_for(by: TestClient, name: Str, id: Str, seat: Str = "0") -> Reply {
  by.post("/interviews/{id}/seats/{seat}/ask", json.object().put("interviewer", name).finish())
}

pub fn withdraw(by: TestClient, name: Str, chain: Str) -> Reply {
  by.post("/chains/{chain}/withdraw", json.object().put("without", name).finish())
}

pub fn rename(by: TestClient, id: Str, candidate: Str) -> Reply {
  by.put("/interviews/{id}/candidate", json.object().put("candidate", candidate).finish())
}
