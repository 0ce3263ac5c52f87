import server/scenarios { anonymous }
import ./scenes { log_in, set_profile, with_server }

with scenarios

test "an interviewer needs an account, and a limit that isn't negative" {
  with_server(() => {
    root = log_in("root")
    profile = `{"skills":["coding"],"weekly_limit":3}`
    expect root.put("/interviewers/root", profile).text_at("skills.0") == "coding"
    expect root.put("/interviewers/nobody", profile).status() == 404
    expect root.put("/interviewers/root", `{"skills":[],"weekly_limit":-1}`).status() == 400
    expect anonymous().put("/interviewers/root", profile).status() == 401
  })
}

test "a profile has up to 50 skills, and a limit of up to 1,000" {
  (count, limit, status) = each((50, 1_000, 200), (51, 5, 400), (1, 1_001, 400))
  with_server(() => {
    skills = List.filled_by(count, i => "s{i}")
    expect set_profile(log_in("root"), "root", skills, limit).status() == status
  })
}

test "there's room for 1,000 interviewers, counting those who were dismissed" {
  set_time_limit(120s)
  with_server(() => {
    root = log_in("root")
    for person in 0..1_000 { scenes.enroll(root, "p{person}", ["coding"]) }
    expect root.delete("/people/p0").status() == 204
    expect root.post("/people", `{"name":"zoe"}`).status() == 201
    expect set_profile(root, "zoe", ["coding"], 5).status() == 409
    expect set_profile(root, "p1", ["coding"], 6).status() == 200
  })
}
