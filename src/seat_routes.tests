import server/scenarios { TestClient }
import ./scenes { Team, book, interview, set_profile, team, with_server }

with scenarios

// Each option for a seat, as in "ann 1/5 absent double_booked", with their load and their limit.
fn options_of(by: TestClient, id: Str, seat: Int = 0) -> List<Text> {
  listed = json.parse(by.get("/interviews/{id}/seats/{seat}/options").body)
  var lines = List<Text>()
  for option in listed.at("options").items() {
    (load, limit) = (option.at("load").int(), option.at("weekly_limit").int())
    var line = "{option.at("interviewer").text()} {load}/{limit}"
    for obstacle in option.at("obstacles").items() { line.add(" {obstacle.text()}") }
    lines.push(line)
  }

  lines
}

test "the options are everyone with the skill, and all that stops each of them" {
  with_server(() => {
    Team { root, .. } = team()
    expect options_of(root, "i1")
      == ["eve 0/5", "dee 0/5 absent", "flo 0/0 over_limit", "ann 1/5 double_booked"]

    _ = book(root, [interview("later", "c1", "02T16:00", "coding:ann")])
    _ = set_profile(root, "ann", ["coding", "design"], 2)
    expect options_of(root, "i1")[3] == "ann 2/2 same_candidate double_booked over_limit"
  })
}

test "the options go by the seats that are held in that week, and not by offers" {
  with_server(() => {
    Team { root, .. } = team()
    _ = book(root, [
      interview("i4", "c4", "02T10:00", "coding:bo design"),
      interview("next-week", "c5", "08T00:00", "design:eve"),
      interview("sunday", "c6", "07T23:00", "design:eve"),
    ])

    expect options_of(root, "i4", seat: 1).first_items(2) == ["eve 1/5", "dee 0/5 absent"]
  })
}
