// What the scripts share for starting the built server, calling it and stopping it.
import exec
import io
import json { Json }
import settings
import web

data Login is Json { name: Text, password: Text }
data Session is Json { token: Text }
pub data Named is Json { name: Text }
pub data Profile is Json { skills: List<Text>, weekly_limit: Int }
pub data Seat { skill: Text, interviewer: Text? }

pub data Interview is Json {
  id: Text,
  candidate: Text,
  start: Moment,
  end: Moment,
  seats: List<Seat>,
}

pub data Bookings is Json { interviews: List<Interview> }
pub data Absence { interviewer: Text, start: Moment, end: Moment }
pub data Upload is Json { absences: List<Absence> }
pub data Place { interview: Text, seat: Size }
pub data Move { interviewer: Text, takes: Place }
pub data Chain is Json { id: Text, is_pinned: Bool, moves: List<Move> }
pub data Unfilled { seat: Place, reason: Text }
pub data Plan is Json { chains: List<Chain>, unfilled: List<Unfilled> }
data Ask is Json { interviewer: Text }

// A Monday in 2100.
pub fn hour(number: Int) -> Moment { Moment.from_seconds(4_102_704_000) + 1h * number }

pub fn start() -> exec.Child {
  program = settings.program("PROGRAM") else panic("PROGRAM isn't set")
  options = exec.Start {
    output: :pipe,
    overrides: exec.any_environment(),
    settings: [
      exec.EnvVar { name: "ADMIN_NAME", value: "root" },
      exec.EnvVar { name: "ADMIN_PASSWORD", value: "root password" },
      exec.EnvVar { name: "DATA", value: "data" },
    ],
  }

  :started(server) = exec.start(program, options) else panic("the server didn't start")
  if Exec.stream(server, :output)?.next() is none { panic("the server didn't start") }
  server
}

pub fn stop_and_erase(take server: exec.Child) {
  if exec.stop(server, :term, 10s) is not :exited(0) { panic("the server didn't stop cleanly") }
  io.remove_tree("data")
}

pub fn guest() -> web.Client {
  web.Client { site: web.site(settings.url("URL") else panic("URL isn't set")) }
}

pub fn log_in(name: Str) -> web.Client {
  var api = guest()
  login = Login { name, password: "{name} password" }
  token = api.post_json<Session>("/login", json.encode(login)).token
  api.auth = web.bearer_from_secret(token, settings.url("URL") else panic("URL isn't set"))
  api
}

pub fn post(body: Str) -> web.Request { web.Request { method: "POST", body: :json(body) } }

pub fn put_profile(root: web.Client, name: Str, profile: Profile) {
  _ = root.request("/interviewers/{name}", web.Request {
    method: "PUT",
    body: :json(json.encode(profile)),
  })
}

pub fn enroll(root: web.Client, name: Text, profile: Profile) {
  _ = root.request("/people", post(json.encode(Named { name })))
  put_profile(root, name, profile)
}

pub fn book_all(root: web.Client, interviews: [Interview]) {
  for batch in interviews.chunks(1_000) {
    _ = root.request("/interviews", post(json.encode(Bookings { interviews: copy batch })))
  }
}

// Returns the body, even of a refusal.
pub fn ask_for(root: web.Client, person: Int, seat: Place) -> List<u8> {
  wanted = json.encode(Ask { interviewer: "p{person}" })
  sent = root.send("/interviews/{seat.interview}/seats/{seat.seat}/ask", post(wanted))
  :response(response) = sent else panic("the server didn't answer")
  response.body
}
