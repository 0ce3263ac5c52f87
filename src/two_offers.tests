// Seats that someone is kept from only by two offers.
import server/scenarios { Reply, TestClient }
import ./scenes { act, hire, moment, panel, plan_in, with_server }

data Team { root: TestClient, ann: TestClient, bo: TestClient }

// Only Ann can stand in for Dee's "i3". It lasts through Cy's "i1" and "i2", which Bo could take.
fn team(bos_limit: Int = 5) -> Team {
  root = scenes.log_in("root")
  (ann, bo) = (hire(root, "ann", ["coding", "design"]), hire(root, "bo", ["coding"], bos_limit))
  scenes.enroll(root, "cy", ["coding"], 5)
  scenes.enroll(root, "dee", ["design"], 5)
  ten = moment("2040-03-06T10:00")
  _ = scenes.book(root, [
    scenes.interview_at("i1", "c1", ten, "coding:cy"),
    scenes.interview_at("i2", "c2", ten + 1h, "coding:cy"),
    scenes.interview_at("i3", "c3", ten, "design:dee", length: 2h),
    scenes.interview_at("i4", "c4", ten + 4h, "coding:bo"),
  ])

  Team { root, ann, bo }
}

fn take_the_day_off(root: TestClient, names: [Str]) -> Reply {
  midnight = moment("2040-03-06T00:00")
  scenes.upload(root, names.map(name => scenes.absence_at(name, midnight, midnight + 24h)))
}

test "two offers go to someone else, so that the only stand-in can take a third seat"
    with scenarios {
  with_server(() => {
    Team { root, ann, bo } = team()
    plan = take_the_day_off(root, ["cy", "dee"])
    expect plan_in(plan).sorted() == ["ann>i3", "bo>i1", "bo>i2"]
    for number in 0..3 {
      chain = plan.text_at("chains.{number}.id")
      mover = if plan.text_at("chains.{number}.moves.0.interviewer") == "ann" { ann } else { bo }
      expect act(mover, "confirm", chain).status() == 204
      expect act(root, "commit", chain).status() == 200
    }

    expect ["i1", "i2", "i3"].map(id => panel(root, id)) == ["bo", "bo", "ann"]
  })
}

test "two earlier offers that give way are outdated" with scenarios {
  with_server(() => {
    Team { root, .. } = team()
    earlier = take_the_day_off(root, ["cy"])
    expect plan_in(earlier) == ["ann>i1", "ann>i2"]
    expect plan_in(take_the_day_off(root, ["dee"])).sorted() == ["ann>i3", "bo>i1", "bo>i2"]
    for number in 0..2 {
      chain = earlier.text_at("chains.{number}.id")
      expect root.get("/chains/{chain}").text_at("status") == "outdated"
    }
  })
}

type Hindrance = confirmed | pinned | no_room

test "both offers stay if either is firm, or only one can go to someone else" with scenarios {
  (hindrance, number) = (each(Hindrance.all), each(0..2))
  with_server(() => {
    Team { root, ann, .. } = team(bos_limit: if hindrance is :no_room { 2 } else { 5 })
    chain = take_the_day_off(root, ["cy"]).text_at("chains.{number}.id")
    match hindrance {
      :confirmed => expect act(ann, "confirm", chain).status() == 204
      :pinned => expect scenes.ask_for(root, "ann", "i{number + 1}").text_at("id") == chain
      :no_room => {}
    }

    earlier = root.get("/plan")
    plan = take_the_day_off(root, ["dee"])
    expect plan.json_at("chains") == earlier.json_at("chains")
    expect plan.int_at("chains.size") == 2 and plan_in(plan)[2] == "i3: no_chain"
  })
}
