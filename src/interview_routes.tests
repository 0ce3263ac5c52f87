import server/scenarios
import ./scenes { hire, interview, log_in, moment, with_server }

with scenarios

test "interviews are listed by their start, and each interviewer sees only their own seats" {
  with_server(() => {
    root = log_in("root")
    (ann, bo) = (hire(root, "ann", ["coding"]), hire(root, "bo", ["design"]))
    _ = scenes.book(root, [
      interview("a", "c1", "2027-03-03T10:00", "coding:ann design"),
      interview("b", "c2", "2027-03-02T10:00", "design:bo"),
      interview("over", "c3", "2027-03-01T07:00", "coding:ann"),
    ])

    listed = root.get("/interviews")
    expect listed.int_at("interviews.size") == 2 and listed.text_at("interviews.0.id") == "b"
    expect root.get("/interviews?since={moment("2027-03-01T00:00")}").int_at("interviews.size") == 3
    expect root.get("/interviews/a").json_at("seats")
      == `[{"skill":"coding","interviewer":"ann"},{"skill":"design","interviewer":null}]`

    own = ann.get("/me/seats")
    expect own.int_at("seats.size") == 1 and own.text_at("seats.0.interview") == "a"
    expect bo.get("/interviews/a").status() == 403
  })
}

test "the pages of a long list have each interview once" {
  with_server(() => {
    root = log_in("root")
    _ = scenes.book(
      root,
      List.filled_by(250, i => interview("i{i}", "c{i}", "2027-03-02T10:00", "a b c")),
    )

    var ids = List<Text>(), cursor = ""
    loop {
      page = json.parse(root.get("/interviews?cursor={cursor}").body)
      for item in page.at("interviews").items() { ids.push(item.at("id").text()) }
      cursor = page.at("next").opt_text() else break
    }

    expect ids.size == 250 and Set.of(ids).size == 250
  })
}

test "canceling an interview frees its panel" {
  with_server(() => {
    root = log_in("root")
    _ = hire(root, "ann", ["coding"], weekly_limit: 1)
    _ = scenes.book(root, [interview("a", "c1", "2027-03-02T10:00", "coding:ann")])
    expect root.delete("/interviews/a").status() == 204
    expect root.delete("/interviews/a").status() == 404
    expect scenes.book(root, [interview("b", "c1", "2027-03-02T10:00", "coding:ann")]).status()
      == 201
  })
}

test "an upload can't have more than 1,000 interviews" {
  with_server(() => {
    interviews = List.filled_by(1_001, i => interview("i{i}", "c{i}", "2040-03-06T10:00", "coding"))
    expect scenes.book(log_in("root"), interviews).status() == 400
  })
}
