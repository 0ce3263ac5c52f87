import server/scenarios { TestClient }
import ./scenes { hire, interview, log_in, moment, set_profile, with_server }

with scenarios

// Books one interview, and returns "booked" or the code that it's refused with.
fn try_booking(by: TestClient, id: Str, candidate: Str, start: Str, panel: Str) -> Text {
  reply = scenes.book(by, [interview(id, candidate, start, panel)])
  if reply.status() == 201 { "booked" } else { reply.text_at("error") }
}

test "a booking can't break a rule" {
  with_server(() => {
    root = log_in("root")
    _ = hire(root, "ann", ["coding"], weekly_limit: 2)
    expect try_booking(root, "i1", "c1", "2027-03-02T10:00", "coding:ann") == "booked"

    expect try_booking(root, "i1", "c1", "2027-03-03T10:00", "coding") == "already_booked"
    expect try_booking(root, "i2", "c1", "2027-03-02T10:59", "coding") == "double_booked"
    expect try_booking(root, "i2", "c2", "2027-03-02T10:59", "coding:ann") == "double_booked"
    expect try_booking(root, "i2", "c2", "2027-03-02T09:01", "coding:ann") == "double_booked"
    expect try_booking(root, "i2", "c1", "2027-03-23T10:00", "coding:ann") == "same_candidate"
    expect try_booking(root, "i2", "c2", "2027-03-03T10:00", "coding:ann coding:ann")
      == "same_candidate"
    expect try_booking(root, "i2", "c2", "2027-03-03T10:00", "design:ann") == "not_qualified"
    expect try_booking(root, "i2", "c2", "2027-03-03T10:00", "coding:bo") == "not_an_interviewer"

    expect try_booking(root, "i2", "c2", "2027-03-02T11:00", "coding:ann") == "booked"
    expect try_booking(root, "i3", "c3", "2027-03-07T23:30", "coding:ann") == "over_limit"
    expect try_booking(root, "i3", "c3", "2027-03-08T00:00", "coding:ann") == "booked"
  })
}

test "a candidate's interviews may be back to back, but one that lasts a day blocks all of it" {
  with_server(() => {
    root = log_in("root")
    all_day = scenes.interview_at("i1", "c1", moment("2027-03-02T10:00"), "coding", length: 24h)
    expect scenes.book(root, [all_day]).status() == 201
    expect try_booking(root, "i2", "c1", "2027-03-03T09:59", "coding") == "double_booked"
    expect try_booking(root, "i2", "c1", "2027-03-03T10:00", "coding") == "booked"
    expect try_booking(root, "i3", "c1", "2027-03-02T09:00", "coding") == "booked"
  })
}

test "an upload with one bad interview books nothing, and says which it is" {
  with_server(() => {
    root = log_in("root")
    _ = hire(root, "ann", ["coding"])
    first = interview("i1", "c1", "2027-03-02T10:00", "coding:ann")
    reply =
      scenes.book(root, [first, interview("i2", "c2", "2027-03-02T10:30", "coding coding:ann")])
    expect reply.status() == 409 and reply.text_at("field") == "interviews[1].seats[1]"

    backward = first.replace("T11:00", "T10:00")
    expect scenes.book(root, [backward]).text_at("field") == "interviews[0].end"
    expect scenes.book(root, [first]).status() == 201
  })
}

test "the first and last days that can be written can be booked" {
  with_server(() => {
    root = log_in("root")
    _ = hire(root, "ann", ["coding"])
    far = interview("i1", "c1", each("0000-01-01T00:00", "9999-12-31T00:00"), "coding:ann")
    expect scenes.book(root, [far]).status() == 201
  })
}

test "a limit can't go below what's booked" {
  with_server(() => {
    root = log_in("root")
    _ = hire(root, "ann", ["coding"])
    expect try_booking(root, "i1", "c1", "2027-03-01T07:00", "coding:ann") == "booked"
    expect try_booking(root, "i2", "c2", "2027-03-02T10:00", "coding:ann") == "booked"
    expect set_profile(root, "ann", ["coding"], 1).text_at("error") == "over_limit"
    expect set_profile(root, "ann", ["coding"], 2).status() == 200
  })
}
