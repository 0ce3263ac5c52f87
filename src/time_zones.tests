// Restarts the server in another time zone. An empty name leaves TIME_ZONE unset.
import time
import server/scenarios { Reply, TestClient, send_sigterm, start, start_command }
import ./scenes { log_in, set_profile, with_server }

with scenarios

// Both are the next morning in Sydney.
const sunday = "2040-03-04T22:00:00Z"
const tuesday = "2040-03-06T22:00:00Z"

fn at(text: Str) -> Moment { time.parse(text) else panic("bad time") }

// Ann has a limit of 1. Returns the admin's client.
fn hire_ann() -> TestClient {
  root = log_in("root")
  expect root.post("/people", `{"name":"ann"}`).status() == 201
  expect set_profile(root, "ann", ["coding"], 1).status() == 200
  root
}

fn book_ann(root: TestClient, id: Str, begins: Moment) -> Reply {
  scenes.book(root, [scenes.interview_at(id, "for-{id}", begins, "coding:ann")])
}

// Returns the server's message if it refuses to start, and otherwise leaves it running.
fn refusal_in(time_zone: Str) -> Text? {
  send_sigterm()
  server = start_command("TIME_ZONE={time_zone}")
  if server.wait_for_exit(5s) is some(exit_code) {
    expect exit_code == 2 and server.stdout() == ""  // It prints a line once it's listening.
    return server.stderr()
  }

  server.signal(:term)
  expect server.wait_for_exit(30s) == 0
  start(["TIME_ZONE={time_zone}"])
  none
}

test "the server doesn't start in a zone that would change an interview's week" {
  (first, second) = each(("", "Australia/Sydney"), ("Australia/Sydney", ""))
  with_server(() => {
    start(["TIME_ZONE={first}"])
    root = hire_ann()
    expect book_ann(root, "i1", at(sunday)).status() == 201
    booked = root.get("/interviews/i1").body

    expect refusal_in(second) is some(message)
      and message.contains("TIME_ZONE")
      and message.contains(" i1 ")
    expect refusal_in(first) is none
    expect root.get("/interviews/i1").body == booked

    // This is the way out that README.md gives.
    expect root.delete("/interviews/i1").status() == 204
    expect refusal_in(second) is none
    expect book_ann(root, "i1", at(sunday)).status() == 201
  })
}

test "the server takes up a zone that changes the week of no recent or upcoming interview" {
  with_server(() => {
    root = hire_ann()
    expect book_ann(root, "i2", at(tuesday)).status() == 201
    expect book_ann(root, "past", at("2020-03-01T22:00:00Z")).status() == 201

    expect refusal_in("Australia/Sydney") is none
    refused = book_ann(root, "i3", at(sunday))
    expect refused.status() == 409 and refused.text_at("error") == "over_limit"
    expect book_ann(root, "i4", at("2040-03-11T22:00:00Z")).status() == 201
  })
}
