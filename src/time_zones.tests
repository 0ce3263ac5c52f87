// Restarts the server in another time zone. An empty name leaves TIME_ZONE unset.
import random
import tzdata
import server/scenarios {
  HostProcess, Reply, TestClient, checkpoint, day, move_clock, kill, start_command,
}
import ./scenes { log_in, moment, set_profile, with_server }

with scenarios

// Both are the next morning in Sydney.
const sunday = "2040-03-04T22:00"
const tuesday = "2040-03-06T22:00"

// Ann has a limit of 1. Returns the admin's client.
fn hire_ann() -> TestClient {
  root = log_in("root")
  scenes.enroll(root, "ann", ["coding"], weekly_limit: 1)
  root
}

fn book_ann(root: TestClient, id: Str, begins: Moment) -> Reply {
  scenes.book(root, [scenes.interview_at(id, "for-{id}", begins, "coding:ann")])
}

// A scene's own `start` can't be refused, so each restart is a command, and this holds the latest.
type Server { process: HostProcess? = none }

// Returns the server's message if it refuses to start, and otherwise leaves it running.
fn Server.restart_in(edit self, time_zone: Str) -> Text? {
  if @process is some(earlier) { earlier.signal(:kill) } else { kill() }
  process = start_command(if time_zone == "" { "" } else { "TIME_ZONE={time_zone}" })
  @process = process
  exit_code = try process.wait_for_exit(5s)
  expect exit_code == 2 and process.stdout() == ""  // It prints a line once it's listening.
  process.stderr()
}

test "the server doesn't start in a zone that would change an interview's week" {
  (first, second) = each(("", "Australia/Sydney"), ("Australia/Sydney", ""))
  with_server(() => {
    var server = Server {}
    expect server.restart_in(first) is none
    root = hire_ann()
    expect book_ann(root, "i1", moment(sunday)).status() == 201
    booked = root.get("/interviews/i1").body

    expect server.restart_in(second) is some(message)
      and message.contains("TIME_ZONE")
      and message.contains(" i1 ")
    expect server.restart_in(first) is none
    expect root.get("/interviews/i1").body == booked

    // This is the way out that README.md gives.
    expect root.delete("/interviews/i1").status() == 204
    expect server.restart_in(second) is none
    expect book_ann(root, "i1", moment(sunday)).status() == 201
  })
}

test "the server takes up a zone that changes the week of no recent or upcoming interview" {
  with_server(() => {
    var server = Server {}
    root = hire_ann()
    expect book_ann(root, "i2", moment(tuesday)).status() == 201
    expect book_ann(root, "past", moment("2020-03-01T22:00")).status() == 201

    expect server.restart_in("Australia/Sydney") is none
    refused = book_ann(root, "i3", moment(sunday))
    expect refused.status() == 409 and refused.text_at("error") == "over_limit"
    expect book_ann(root, "i4", moment("2040-03-11T22:00")).status() == 201
  })
}

fn now() -> Moment { Moment.from_ms(checkpoint().at) }

// The Monday of a moment's week, by the calendar and not by `week_of`.
fn monday_in(time_zone: Str, at: Moment) -> Text {
  "{(tzdata.load(time_zone) else panic("bad zone")).to_local(at).date.monday()}"
}

// `monday` is by the zone that it was booked in.
data Held { id: Text, begins: Moment, monday: Text }

const zones: List<Text> = [
  "UTC", "Europe/Berlin", "Australia/Sydney", "America/Santiago", "Pacific/Kiritimati",
  "Etc/GMT+12",
]

test "no run of restarts and bookings puts someone over their limit" (seed: u64) {
  set_time_limit(120s)
  with_server(() => {
    var server = Server {}
    root = hire_ann()
    var rng = random.new(seed), held = List<Held>(), time_zone: Text = "UTC"
    for step in 0..12 {
      if step % 3 < 2 {
        // It's within 18 hours of a Monday's midnight, from two weeks ago to two weeks ahead.
        begins = moment("2027-02-14T06:00") + day * 7 * rng.below(5) + 1h * rng.below(36)
        if book_ann(root, "i{step}", begins).status() == 201 {
          held.push(Held { id: "i{step}", begins, monday: monday_in(time_zone, begins) })
        }
      } else {
        move_clock(1h * rng.below(100))
        next = zones[rng.below(zones.size)]
        moved = held.filter(
          it => now() - it.begins <= day * 14 and monday_in(next, it.begins) != it.monday
        )
        if server.restart_in(next) is some(message) {
          expect moved.any(it => message.contains(" {it.id} "))
          expect server.restart_in(time_zone) is none
        } else {
          expect moved.is_empty()
          time_zone = next
        }
      }

      mondays = held.map(it => monday_in(time_zone, it.begins))
      for i, it in held {
        if now() < it.begins { expect mondays.count(monday => monday == mondays[i]) == 1 }
      }
    }

    expect root.get("/interviews?since=2027-01-01T00:00:00Z").int_at("interviews.size") == held.size
  })
}

test "an interview holds up a new zone for 14 days after it starts, even with nobody on it" {
  (age, is_refused) = each((day * 14 - 1m, true), (day * 14 + 1m, false))
  with_server(() => {
    var server = Server {}
    booking = scenes.interview("i1", "c1", sunday, "coding")
    expect scenes.book(log_in("root"), [booking]).status() == 201
    move_clock(moment(sunday) + age - now())
    expect (server.restart_in("Australia/Sydney") is not none) == is_refused
  })
}
