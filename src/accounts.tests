import server/scenarios { anonymous }
import ./scenes { with_server }

with scenarios

test "an invitation works once, and can't reopen an account" {
  with_server(() => {
    root = scenes.log_in("root")
    code = root.post("/people", `{"name":"ann"}`).text_at("code")
    form = json.object().put("code", code).put("password", "ann password").finish()
    expect anonymous().post("/join", form).status() == 204
    expect anonymous().post("/join", form.replace("ann password", "stolen words")).status() == 403
    expect root.post("/people", `{"name":"ann"}`).status() == 409
    expect scenes.log_in("ann").post("/logout", "").status() == 204
  })
}

test "a role applies at once, and only an admin gives one" {
  with_server(() => {
    root = scenes.log_in("root")
    (ann, lee) = (scenes.join(root, "ann"), scenes.join(root, "lee", "lead"))
    expect ann.get("/interviewers").status() == 403
    expect lee.put("/people/ann/role", `{"role":"coordinator"}`).status() == 403
    expect lee.post("/people", `{"name":"bo"}`).status() == 403

    expect root.put("/people/ann/role", `{"role":"coordinator"}`).status() == 204
    expect ann.get("/interviewers").int_at("interviewers.size") == 0
  })
}
