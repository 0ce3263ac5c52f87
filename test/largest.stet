// Runs the built server at its largest sizes: 1,000 interviewers, 10,000 seats and 10,000 absences.
// Each scenario starts with no data.
import exec
import json { Json }
import web
import ./driver {
  Absence, Bookings, Chain, Interview, Move, Named, Plan, Profile, Seat, Unfilled, Upload, ask_for,
  book_all, enroll, guest, hour, log_in, post, put_profile, start, stop_and_erase,
}

const people = 1_000
const skills = 4   // Each panel has a seat for each, and each person has two.
const rounds = 10  // In each, everyone is on a panel.

data Invitation is Json { code: Text }
data Acceptance is Json { code: Text, password: Text }
data Correction is Json { candidate: Text }
data Option { interviewer: Text }
data Options is Json { options: List<Option> }
data People is Json { people: List<Named> }

// The schedule that the scenarios share

fn set_limit(root: web.Client, person: Int, weekly_limit: Int) {
  profile = Profile { skills: ["s{person % skills}", "s{(person + 1) % skills}"], weekly_limit }
  put_profile(root, "p{person}", profile)
}

// Returns each person's invitation code.
fn hire_everyone(root: web.Client, weekly_limit: Int) -> Map<Text, Text> {
  var codes = Map<Text, Text>()
  for person in 0..people {
    name = "p{person}"
    codes[name] = root.post_json<Invitation>("/people", json.encode(Named { name })).code
    set_limit(root, person, weekly_limit)
  }

  codes
}

fn interview(number: Int) -> Interview {
  (round, first) = (number / (people / skills), number * skills % people)
  start = hour(round * 4 + number % 4)
  seats = List.filled_by(skills, seat => Seat { skill: "s{seat}", interviewer: "p{first + seat}" })
  Interview { id: "i{number}", candidate: "c{number}@example.com", start, end: start + 1h, seats }
}

fn book_everyone(root: web.Client) {
  book_all(root, List.filled_by(rounds * people / skills, interview))

  one_more = Interview {
    ..interview(0),
    id: "extra",
    candidate: "extra",
    seats: [Seat { skill: "s0", interviewer: none }],
  }

  if root.send("/interviews", post(json.encode(Bookings { interviews: [one_more] }))).status()
      != 409 {
    panic("there's no limit on seats")
  }
}

fn away(count: Int, start: Int, end: Int) -> Text {
  absences = List.filled_by(count, person => Absence {
    interviewer: "p{person}",
    start: hour(start),
    end: hour(end),
  })

  json.encode(Upload { absences })
}

// The scenarios

// Everyone is at their limit, so whoever is asked for has to hand a seat to one of a few who get
// more room. When those leave, every pin breaks, and each search is long and finds nothing.
fn break_many_pins() {
  server = start()
  root = log_in("root")
  _ = hire_everyone(root, rounds)
  book_everyone(root)
  if root.get_json<People>("/people").people.size != people + 1 { panic("an account is missing") }

  absences = List.filled_by(20, i => Absence {
    interviewer: "p{i * skills}",
    start: hour(0),
    end: hour(100),
  })

  empty = root.post_json<Plan>("/absences", json.encode(Upload { absences })).unfilled
  spares = List.filled_by(20, i => people - (i + 1) * skills)
  for spare in spares { set_limit(root, spare, 1_000) }
  for i, Unfilled { seat, .. } in empty {
    listed = root.get_json<Options>("/interviews/{seat.interview}/seats/{seat.seat}/options")
    if listed.options.size != people / 2 { panic("an option is missing") }
    chain = json.decode<Chain>(ask_for(root, (20 + i) * skills, seat))
    if not chain.is_pinned or chain.moves.size != 2 { panic("the wrong chain was pinned") }
  }

  leave = spares.map(spare => Absence { interviewer: "p{spare}", start: hour(0), end: hour(100) })
  plan = root.post_json<Plan>("/absences", json.encode(Upload { absences: leave }))
  if plan.unfilled.size != 400 or not plan.chains.is_empty() { panic("a pin wasn't forgotten") }
  if not ask_for(root, people / 2, empty[0].seat).contains("search_cut_short") {
    panic("a hopeless ask wasn't cut short")
  }

  stop_and_erase(server)
}

fn two_empty_hours(id: Text, start: Int, skill: Text) -> Interview {
  seats: List<Seat> = [Seat { skill, interviewer: none }]
  Interview { id, candidate: id, start: hour(start), end: hour(start + 2), seats }
}

// All but one are offered ten coding seats in a row. Each design seat straddles two of those, and
// the last person can take over only one pair for each time. Everyone has lunch hours in later
// weeks.
fn move_two_offers() {
  server = start()
  root = log_in("root")
  busy = people - 1
  for person in 0..busy {
    enroll(root, "p{person}", Profile { skills: ["coding", "design"], weekly_limit: 20 })
  }

  for later in 1_000..1_010 {
    _ = root.request("/absences", post(away(busy, later, later + 1)))
  }

  book_all(root, List.filled_by(10 * busy, i => two_empty_hours("i{i}", i / busy * 2, "coding")))
  enroll(root, "spare", Profile { skills: ["coding"], weekly_limit: 20 })

  // Sooner seats that can't be filled use up the work before the last is tried.
  starts = [1, 1, 1, 5, 5, 5, 9, 9, 9, 17]
  book_all(root, List.filled_by(starts.size, i => two_empty_hours("d{i}", starts[i], "design")))
  if not root.get_json<Plan>("/plan").unfilled.any(row => row.seat.interview == "d9") {
    panic("the work didn't run out")
  }

  plan = root.post_json<Plan>("/plan?interview=d9", "\{}")
  if plan.unfilled.any(row => row.seat.interview == "d9") { panic("two offers didn't move") }
  if not plan.unfilled.all(row => row.seat.interview.starts_with("d")) {
    panic("a seat lost its chain")
  }

  stop_and_erase(server)
}

// Half of the interviewers drop out at once. A chain is taken through to its commit, which outlasts
// a kill, and a candidate is corrected.
fn send_half_away() {
  var server = start()
  root = log_in("root")
  codes = hire_everyone(root, 18)
  book_everyone(root)
  for later in 1_000..1_009 {
    _ = root.request("/absences", post(away(people, later, later + 1)))
  }

  _ = root.request("/absences", post(away(people / 2, 2_000, 2_001)))

  // The 500 who stay each have room for 8 more, and 5,000 seats are empty.
  plan = root.post_json<Plan>("/absences", away(people / 2, 0, 100))
  if plan.chains.size + plan.unfilled.size != 5_000 { panic("a seat is missing from the plan") }
  if plan.chains.size != 4_000 { panic("only {plan.chains.size} seats were filled") }
  if root.send("/absences", post(away(1, 3_000, 3_001))).status() != 409 {
    panic("there's no limit on absences")
  }

  chain = plan.chains[0]
  for move in chain.moves {
    form = Acceptance { code: codes[move.interviewer], password: "{move.interviewer} password" }
    _ = guest().request("/join", post(json.encode(form)))
    _ = log_in(move.interviewer).request("/chains/{chain.id}/confirm", post("\{}"))
  }

  _ = root.request("/chains/{chain.id}/commit", post("\{}"))

  // The commit is really on the disk.
  _ = exec.stop(server, :kill, 0s)
  server = start()
  Move { interviewer, takes } = chain.moves[0]
  panel = root.get_json<Interview>("/interviews/{takes.interview}").seats
  if panel[takes.seat].interviewer != interviewer { panic("the commit is lost") }
  if root.get_json<Plan>("/plan").chains.size != 3_999 { panic("the other chains are lost") }
  correct_an_offered_interview(root)

  stop_and_erase(server)
}

fn correct_an_offered_interview(root: web.Client) {
  before = root.get_json<Plan>("/plan").chains
  (id, candidate) = (before[0].moves[0].takes.interview, "k".repeat(64))
  body = json.encode(Correction { candidate })
  _ = root.request("/interviews/{id}/candidate", web.Request { method: "PUT", body: :json(body) })
  if root.get_json<Interview>("/interviews/{id}").candidate != candidate {
    panic("the correction is lost")
  }

  after = root.get_json<Plan>("/plan").chains
  if after.size != before.size or after.any(chain => chain.id == before[0].id) {
    panic("the chain wasn't worked out again")
  }
}

fn main() {
  break_many_pins()
  move_two_offers()
  send_half_away()
}
