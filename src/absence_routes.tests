import json
import random
import server/scenarios { TestClient }
import ./scenes { absence, book, hire, interview, log_in, moment, panel, set_profile, with_server }

with scenarios

test "an absence empties the seats that it touches, unless their interviews have begun" {
  with_server(() => {
    root = log_in("root")
    _ = hire(root, "ann", ["coding"])
    _ = hire(root, "bo", ["design"])
    _ = book(root, [
      interview("begun", "c1", "2027-03-01T08:30", "coding:ann"),
      interview("during", "c2", "2027-03-02T10:00", "coding:ann design:bo"),
      interview("partly", "c3", "2027-03-02T16:30", "coding:ann"),
      interview("just-before", "c4", "2027-03-04T08:00", "coding:ann"),
      interview("just-after", "c5", "2027-03-04T10:00", "coding:ann"),
    ])

    absences = [
      absence("ann", "2027-03-01T00:00", "2027-03-02T16:31"),
      absence("ann", "2027-03-04T09:00", "2027-03-04T10:00"),
    ]
    expect scenes.upload(root, absences).status() == 200
    panels = ["begun", "during", "partly", "just-before", "just-after"].map(id => panel(root, id))
    expect panels == ["ann", "- bo", "-", "ann", "ann"]
  })
}

test "nobody is booked during an absence, until it's removed" {
  with_server(() => {
    root = log_in("root")
    _ = hire(root, "ann", ["coding"])
    for _ in 0..2 {
      _ = scenes.upload(root, [absence("ann", "2027-03-02T10:59", "2027-03-03T00:00")])
    }

    booking = interview("a", "c1", "2027-03-02T10:00", "coding:ann")
    expect book(root, [booking]).text_at("error") == "absent"

    expect root.get("/absences").int_at("absences.size") == 1
    scenes.remove_absence(root)
    expect book(root, [booking]).status() == 201
  })
}

test "an absence with a mistyped year can be found and removed" {
  with_server(() => {
    root = log_in("root")
    _ = hire(root, "bo", ["coding"])
    _ = scenes.upload(root, [
      scenes.absence_at("bo", moment("2026-01-12T00:00"), moment("2026-01-14T00:00")),
    ])
    for query in ["", "?since=", "?since=2026-01-14T00:00:00Z"] {
      expect root.get("/absences{query}").int_at("absences.size") == 0
    }

    listed = root.get("/absences?since=2026-01-13T00:00:00Z")
    expect listed.int_at("absences.size") == 1 and listed.text_at("absences.0.interviewer") == "bo"
    refused = root.get("/absences?since=junk")
    expect refused.status() == 400 and refused.text_at("field") == "since"

    booking = scenes.interview_at("a", "c1", moment("2026-01-13T10:00"), "coding:bo")
    expect book(root, [booking]).text_at("error") == "absent"
    expect root.delete("/absences/{listed.text_at("absences.0.id")}").status() == 204
    expect book(root, [booking]).status() == 201
  })
}

data Listed is json.Json { id: Text, interviewer: Text, start: Moment, end: Moment }
data Page is json.Json { absences: List<Listed>, next: Text? = none }

fn all_pages(by: TestClient, since: Moment) -> List<Listed> {
  var listed = List<Listed>(), cursor = ""
  loop {
    page = json.decode<Page>(by.get("/absences?since={since}&cursor={cursor}").body)
    expect page.next is none or page.absences.size == views.page_size
    listed.append(page.absences)
    cursor = page.next else return listed
  }
}

test "every absence is listed from any time before its end, in order and once" (seed: u64) {
  set_time_limit(120s)
  with_server(() => {
    root = log_in("root")
    scenes.enroll(root, "ann", ["coding"])

    // Their ends are from about 1990 to 2060, and many are the same.
    var rng = random.new(seed)
    starts = List.filled_by(450, i => moment("1980-01-01T00:00") + 1h * i)
    ends = starts.map(_ => moment("1990-01-01T00:00") + 24h * 365 * rng.below(70))
    absences = List.filled_by(450, i => scenes.absence_at("ann", starts[i], ends[i]))
    expect scenes.upload(root, absences).status() == 200

    for since in [starts[0], ends[0] - 1ms, ends[0]] {
      listed = all_pages(root, since)
      expect listed.map(it => it.end) == ends.filter(end => since < end).sorted()
      expect Set.of(listed.map(it => it.id)).size == listed.size
    }
  })
}

test "removing an absence that's over changes no panel" {
  with_server(() => {
    root = log_in("root")
    _ = hire(root, "ann", ["coding"])
    _ = book(root, [
      interview("missed", "c1", "2027-03-01T10:00", "coding:ann"),
      interview("later", "c2", "2027-03-03T10:00", "coding:ann coding"),
    ])

    _ = scenes.upload(root, [absence("ann", "2027-03-01T10:00", "2027-03-01T11:00")])
    scenarios.move_clock(3h)
    id = all_pages(root, moment("2027-01-01T00:00"))[0].id
    expect root.delete("/absences/{id}").status() == 204
    expect panel(root, "missed") == "-" and panel(root, "later") == "ann -"
  })
}

test "an upload with one bad absence saves none" {
  with_server(() => {
    root = log_in("root")
    _ = hire(root, "ann", ["coding"])
    _ = book(root, [interview("a", "c1", "2027-03-02T10:00", "coding:ann")])
    good = absence("ann", "2027-03-02T00:00", "2027-03-03T00:00")
    unknown = scenes.upload(root, [good, absence("anne", "2027-03-02T00:00", "2027-03-03T00:00")])
    expect unknown.status() == 409 and unknown.text_at("field") == "absences[1].interviewer"
    expect scenes.upload(root, [good, absence("ann", "2027-03-03T00:00", "2027-03-03T00:00")])
        .status()
      == 400
    expect panel(root, "a") == "ann" and root.get("/absences").int_at("absences.size") == 0
  })
}

test "an upload can't have more than 1,000 absences" {
  with_server(() => {
    (root, ten) = (log_in("root"), moment("2040-03-06T10:00"))
    scenes.enroll(root, "ann", ["coding"])
    absences = List.filled_by(1_001, i => scenes.absence_at("ann", ten, ten + 1h * (i + 1)))
    expect scenes.upload(root, absences).status() == 400
  })
}

test "losing a skill empties the seats that need it" {
  with_server(() => {
    root = log_in("root")
    _ = hire(root, "ann", ["coding", "design"])
    _ = book(root, [
      interview("a", "c1", "2027-03-02T10:00", "coding:ann"),
      interview("b", "c2", "2027-03-03T10:00", "design:ann"),
    ])

    expect set_profile(root, "ann", ["design"], 1).status() == 200
    expect panel(root, "a") == "-" and panel(root, "b") == "ann"
  })
}
