// Which admins may dismiss, demote and reset which others.
import server/members
import server/saved_state
import server/scenarios { Reply, TestClient, anonymous, start }
import ./access { Role }
import ./main
import ./scenes { join, log_in, with_server }
import ./state { database }

with scenarios

type Action = dismiss | demote | reset

fn Action.send(self, by: TestClient, name: Str) -> Reply {
  path = "/people/{name.percent_encode()}"
  match self {
    :dismiss => by.delete(path)
    :demote => by.put("{path}/role", `{"role":"lead"}`)
    :reset => by.post("{path}/reset", "")
  }
}

fn restart_as(name: Str) {
  start(["ADMIN_NAME={name}", "ADMIN_PASSWORD={name} password"])
}

test "the account from ADMIN_NAME can shut out the admins that it made, and they can't each other" {
  with_server(() => {
    root = log_in("root")
    (bea, cy) = (join(root, "bea", "admin"), join(root, "cy", "admin"))
    for action in Action.all {
      for name in ["cy", "root", "bea"] { expect action.send(bea, name).status() == 403 }
      expect action.send(root, "root").status() == 403
    }

    expect root.delete("/people/bea").status() == 204
    expect bea.get("/interviews").status() == 401
    expect Action.demote.send(root, "cy").status() == 204
    expect cy.post("/people", `{"name":"dee"}`).status() == 403
  })
}

// Earlier builds saved the account from ADMIN_NAME with an ordinary admin's rank.
fn save_old_data() {
  with saved_state.Store = database.open() {
    members.add_admin_from_env("ADMIN_NAME", "ADMIN_PASSWORD", database, role: 3)
  }
}

fn main_on_old_data() -> u8 {
  if Env.get("ADMIN_NAME") == "root" {
    save_old_data() catch e { panic("{e}") }
  }

  main.main()
}

fn take_the_service_back() {
  root = log_in("root")
  _ = join(root, "bea", "admin")
  restart_as("root2")
  root2 = log_in("root2")
  expect root.delete("/people/root2").status() == 403
  for name in ["root", "bea"] { expect root2.delete("/people/{name}").status() == 204 }

  restart_as("root")
  expect root.get("/interviews").status() == 401
  expect anonymous().post("/login", "name=root&password=root+password", :form).text_at("error")
    == "shut_out"
}

test "a new ADMIN_NAME takes the service back for good" { with_server(take_the_service_back) }

test "a new ADMIN_NAME takes back data from an earlier build too" {
  settings = ["ADMIN_NAME=root", "ADMIN_PASSWORD=root password"]
  scenarios.run(main_on_old_data, settings: settings, take_the_service_back)
}
