import server/scenarios { anonymous }
import ./scenes { log_in, with_server }

with scenarios

test "an interviewer needs an account, and a limit that isn't negative" {
  with_server(() => {
    root = log_in("root")
    profile = `{"skills":["coding"],"weekly_limit":3}`
    expect root.put("/interviewers/root", profile).text_at("skills.0") == "coding"
    expect root.put("/interviewers/nobody", profile).status() == 404
    expect root.put("/interviewers/root", `{"skills":[],"weekly_limit":-1}`).status() == 400
    expect anonymous().put("/interviewers/root", profile).status() == 401
  })
}
