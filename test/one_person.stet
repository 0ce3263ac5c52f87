// Runs the built server with all 10,000 seats and 10,000 absences for one person.
import json
import ./driver {
  Absence, Interview, Plan, Profile, Seat, Upload, book_all, hour, log_in, post, put_profile, start,
  stop_and_erase,
}

// Where someone's short absences are, beside their seats at the even hours from 0 to 20,000.
table Placing | first_hour: Int {
  earlier     | -20_001
  between     | 1
  later       | 20_001
}

// One person has every seat and absence, and then goes on leave. Giving or emptying a seat mustn't
// read all of their absences, wherever those are and whichever were uploaded first.
fn load_one_person(placing: Placing, books_first: Bool, leave_ends: Int) {
  server = start()
  root = log_in("root")
  put_profile(root, "root", Profile { skills: ["s0"], weekly_limit: 1_000 })

  seats: List<Seat> = [Seat { skill: "s0", interviewer: "root" }]
  interviews = List.filled_by(10_000, i => Interview {
    id: "i{i}",
    candidate: "c{i}",
    start: hour(2 * i),
    end: hour(2 * i + 1),
    seats,
  })

  absences = List.filled_by(9_999, i => Absence {
    interviewer: "root",
    start: hour(placing.first_hour + 2 * i),
    end: hour(placing.first_hour + 2 * i + 1),
  })

  if books_first { book_all(root, interviews) }
  for batch in absences.chunks(1_000) {
    _ = root.request("/absences", post(json.encode(Upload { absences: copy batch })))
  }

  if not books_first { book_all(root, interviews) }

  leave = Absence { interviewer: "root", start: hour(0), end: hour(leave_ends) }
  plan = root.post_json<Plan>("/absences", json.encode(Upload { absences: [leave] }))
  if plan.unfilled.size != 10_000 { panic("only {plan.unfilled.size} seats were emptied") }
  stop_and_erase(server)
}

fn main() {
  for placing in Placing.all {
    for books_first in [true, false] {
      for leave_ends in [20_000, 50_000] { load_one_person(placing, books_first, leave_ends) }
    }
  }
}
