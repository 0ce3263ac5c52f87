import server/scenarios { TestClient }
import ./scenes { hire, interview, log_in, moment, refusal, set_profile, with_server }

with scenarios

// Books one interview, and returns "booked" or the code that it's refused with.
fn try_booking(by: TestClient, id: Str, candidate: Str, start: Str, panel: Str) -> Text {
  reply = scenes.book(by, [interview(id, candidate, start, panel)])
  if reply.status() == 201 { "booked" } else { reply.text_at("error") }
}

test "a booking can't break a rule" {
  with_server(() => {
    root = log_in("root")
    _ = hire(root, "ann", ["coding"], weekly_limit: 2)
    expect try_booking(root, "i1", "c1", "2027-03-02T10:00", "coding:ann") == "booked"

    expect try_booking(root, "i1", "c1", "2027-03-03T10:00", "coding") == "already_booked"
    expect try_booking(root, "i2", "c1", "2027-03-02T10:59", "coding") == "double_booked"
    expect try_booking(root, "i2", "c2", "2027-03-02T10:59", "coding:ann") == "double_booked"
    expect try_booking(root, "i2", "c2", "2027-03-02T09:01", "coding:ann") == "double_booked"
    expect try_booking(root, "i2", "c1", "2027-03-23T10:00", "coding:ann") == "same_candidate"
    expect try_booking(root, "i2", "c2", "2027-03-03T10:00", "coding:ann coding:ann")
      == "same_candidate"
    expect try_booking(root, "i2", "c2", "2027-03-03T10:00", "design:ann") == "not_qualified"
    expect try_booking(root, "i2", "c2", "2027-03-03T10:00", "coding:bo") == "not_an_interviewer"

    expect try_booking(root, "i2", "c2", "2027-03-02T11:00", "coding:ann") == "booked"
    expect try_booking(root, "i3", "c3", "2027-03-07T23:30", "coding:ann") == "over_limit"
    expect try_booking(root, "i3", "c3", "2027-03-08T00:00", "coding:ann") == "booked"
  })
}

test "a candidate's interviews may be back to back, but one that lasts a day blocks all of it" {
  with_server(() => {
    root = log_in("root")
    all_day = scenes.interview_at("i1", "c1", moment("2027-03-02T10:00"), "coding", length: 24h)
    expect scenes.book(root, [all_day]).status() == 201
    expect try_booking(root, "i2", "c1", "2027-03-03T09:59", "coding") == "double_booked"
    expect try_booking(root, "i2", "c1", "2027-03-03T10:00", "coding") == "booked"
    expect try_booking(root, "i3", "c1", "2027-03-02T09:00", "coding") == "booked"
  })
}

test "an upload with one bad interview books nothing, and says which it is" {
  with_server(() => {
    root = log_in("root")
    _ = hire(root, "ann", ["coding"])
    first = interview("i1", "c1", "2027-03-02T10:00", "coding:ann")
    reply =
      scenes.book(root, [first, interview("i2", "c2", "2027-03-02T10:30", "coding coding:ann")])
    expect reply.status() == 409 and reply.text_at("field") == "interviews[1].seats[1]"

    backward = first.replace("T11:00", "T10:00")
    expect scenes.book(root, [backward]).text_at("field") == "interviews[0].end"
    expect scenes.book(root, [first]).status() == 201
  })
}

test "the first and last days that can be written can be booked" {
  with_server(() => {
    root = log_in("root")
    _ = hire(root, "ann", ["coding"])
    far = interview("i1", "c1", each("0000-01-01T00:00", "9999-12-31T00:00"), "coding:ann")
    expect scenes.book(root, [far]).status() == 201
  })
}

test "a limit can't go below what's booked" {
  with_server(() => {
    root = log_in("root")
    _ = hire(root, "ann", ["coding"])
    expect try_booking(root, "i1", "c1", "2027-03-01T07:00", "coding:ann") == "booked"
    expect try_booking(root, "i2", "c2", "2027-03-02T10:00", "coding:ann") == "booked"
    expect set_profile(root, "ann", ["coding"], 1).text_at("error") == "over_limit"
    expect set_profile(root, "ann", ["coding"], 2).status() == 200
  })
}

test "a booking that repeats its idempotency key is made once" {
  with_server(() => {
    root = log_in("root")
    booking = interview("i1", "c1", "2040-03-06T10:00", "coding")
    for _ in 0..2 {
      reply = scenes.book(root.with_header("idempotency-key", "booking-number-one"), [booking])
      expect reply.status() == 201 and reply.body == `{"booked":1}`
    }

    expect refusal(scenes.book(root, [booking])) == "409 already_booked interviews[0].id"
  })
}

test "a double booking says whether it's the candidate or the interviewer who is busy" {
  with_server(() => {
    (root, ten) = (log_in("root"), "2040-03-06T10:00")
    scenes.enroll(root, "ann", ["coding"])
    expect try_booking(root, "i1", "kim", ten, "coding:ann") == "booked"

    for_kim = scenes.book(root, [interview("i2", "kim", ten, "coding")])
    expect refusal(for_kim) == "409 double_booked interviews[0].candidate"
    expect for_kim.text_at("message")
      == "interviews[0].candidate: the candidate has another interview at that time"

    with_ann = scenes.book(root, [interview("i2", "lee", ten, "coding:ann")])
    expect refusal(with_ann) == "409 double_booked interviews[0].seats[0]"
    expect with_ann.text_at("message")
      == "interviews[0].seats[0]: the interviewer has another interview at that time"
  })
}

test "an interview has 1 to 20 seats, and lasts up to 24 hours" {
  (seats, length, status) = each((20, 24h, 201), (0, 1h, 400), (21, 1h, 400), (1, 24h + 1m, 400))
  with_server(() => {
    panel = "coding ".repeat(seats)
    booking = scenes.interview_at("i1", "c1", moment("2040-03-06T10:00"), panel, length)
    expect scenes.book(log_in("root"), [booking]).status() == status
  })
}
