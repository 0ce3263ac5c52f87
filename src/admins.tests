// Which admins may dismiss, demote and reset which others.
import json
import random
import tasks
import server/members
import server/saved_state
import server/scenarios { Reply, TestClient, anonymous, start }
import ./main
import ./scenes { join, log_in, with_server }
import ./state { database }

with scenarios

type Action = dismiss | demote | make_admin | reset

fn Action.send(self, by: TestClient, name: Str) -> Reply {
  path = "/people/{name.percent_encode()}"
  match self {
    :dismiss => by.delete(path)
    :demote => by.put("{path}/role", `{"role":"lead"}`)
    :make_admin => by.put("{path}/role", `{"role":"admin"}`)
    :reset => by.post("{path}/reset", "")
  }
}

fn restart_as(name: Str) {
  start(["ADMIN_NAME={name}", "ADMIN_PASSWORD={name} password"])
}

test "the account from ADMIN_NAME can shut out the admins that it made, and they can't each other" {
  with_server(() => {
    root = log_in("root")
    (bea, cy) = (join(root, "bea", "admin"), join(root, "cy", "admin"))
    for action in Action.all {
      for name in ["cy", "root", "bea"] { expect action.send(bea, name).status() == 403 }
      expect action.send(root, "root").status() == 403
    }

    expect root.delete("/people/bea").status() == 204
    expect bea.get("/interviews").status() == 401
    expect Action.demote.send(root, "cy").status() == 204
    expect cy.post("/people", `{"name":"dee"}`).status() == 403
  })
}

fn warns_on_restart_as(name: Str) -> Bool {
  since = scenarios.checkpoint()
  restart_as(name)
  since.was_logged("WARNING: no working admin has the admin's name")
}

test "a restart warns about ADMIN_NAME only if that account doesn't have its power" {
  with_server(() => {
    root = log_in("root")
    _ = join(root, "ann", "admin")
    expect not warns_on_restart_as("root")
    expect Action.reset.send(root, "ann").status() == 200
    expect warns_on_restart_as("ann")

    expect not warns_on_restart_as("root2")
    expect Action.dismiss.send(log_in("root2"), "root").status() == 204
    expect not warns_on_restart_as("root2")
    expect warns_on_restart_as("root")
    expect root.get("/people").status() == 401
  })
}

// Earlier builds saved the account from ADMIN_NAME with an ordinary admin's rank.
fn save_old_data() {
  with saved_state.Store = database.open() {
    members.add_admin_from_env("ADMIN_NAME", "ADMIN_PASSWORD", database, role: 3)
  }
}

fn main_on_old_data() -> u8 {
  if Env.get("ADMIN_NAME") == "root" {
    save_old_data() catch e { panic("{e}") }
  }

  main.main()
}

fn take_the_service_back() {
  root = log_in("root")
  _ = join(root, "bea", "admin")
  restart_as("root2")
  root2 = log_in("root2")
  expect root.delete("/people/root2").status() == 403
  for name in ["root", "bea"] { expect root2.delete("/people/{name}").status() == 204 }

  restart_as("root")
  expect root.get("/interviews").status() == 401
  expect anonymous().post("/login", "name=root&password=root+password", :form).text_at("error")
    == "shut_out"
}

test "a new ADMIN_NAME takes the service back for good" { with_server(take_the_service_back) }

test "a new ADMIN_NAME takes back data from an earlier build too" {
  settings = ["ADMIN_NAME=root", "ADMIN_PASSWORD=root password"]
  scenarios.run(main_on_old_data, settings: settings, take_the_service_back)
}

// `order` says how many accounts there were before it.
type Standing = below_admin | admin | from_admin_name(order: Int)

fn may_manage(by: Standing, other: Standing) -> Bool {
  match (by, other) {
    (:from_admin_name(later), :from_admin_name(earlier)) => earlier < later
    (:from_admin_name(_), _) | (:admin, :below_admin) => true
    else => false
  }
}

data Account { name: Text, client: TestClient, standing: Standing, is_dismissed: Bool = false }

// Until they've used their code, whoever could invite them again could take over their account.
fn rejoin(accounts: [Account], account: Account, code: Str) -> Account {
  invitation = json.object().put("name", account.name).finish()
  for other in accounts.filter(it => not may_manage(it.standing, account.standing)) {
    is_signed_out = other.is_dismissed or other.name == account.name
    expect other.client.post("/people", invitation).status()
      == if is_signed_out { 401 } else { 403 }
  }

  form = json.object().put("code", code).put("password", "{account.name} password").finish()
  expect anonymous().post("/join", form).status() == 204
  Account { ..account, client: log_in(account.name), is_dismissed: false }
}

fn try_action(edit accounts: List<Account>, action: Action, caller: Int, target: Int) {
  by = accounts[caller]
  reply = action.send(by.client, accounts[target].name)
  if by.is_dismissed or not may_manage(by.standing, accounts[target].standing) {
    expect reply.status() == if by.is_dismissed { 401 } else { 403 }
    return
  }

  expect reply.status() == if action is :reset { 200 } else { 204 }
  match action {
    :dismiss => accounts[target].is_dismissed = true
    :demote => accounts[target].standing = :below_admin
    :make_admin => accounts[target].standing = :admin
    :reset => accounts[target] = rejoin(accounts, accounts[target], reply.text_at("code"))
  }
}

const admin_names: List<Text> = ["root", "root2", "root3", "bea"]

test "after any restarts and requests, each admin has just the power that they should" (seed: u64) {
  set_time_limit(120s)
  with_server(() => {
    root = log_in("root")
    var rng = random.new(seed)
    var accounts: List<Account> = [
      Account { name: "root", client: root, standing: :from_admin_name(0) },
    ]
    for name in ["bea", "cy"] {
      accounts.push(Account { name, client: join(root, name, "admin"), standing: :admin })
    }

    for _ in 0..5 {
      for _ in 0..12 {
        action = Action.all[rng.below(Action.all.size)]
        (caller, target) = (rng.below(accounts.size), rng.below(accounts.size))
        try_action(edit accounts, action, caller, target)
      }

      name = admin_names[rng.below(admin_names.size)]
      has_lost_power = accounts.any(
        it => it.name == name and (it.is_dismissed or it.standing is not :from_admin_name(_))
      )
      expect warns_on_restart_as(name) == has_lost_power
      if not accounts.any(it => it.name == name) {
        accounts.push(Account {
          name,
          client: log_in(name),
          standing: :from_admin_name(accounts.size),
        })
      }
    }

    restart_as("last")
    last = log_in("last")
    for account in accounts {
      expect Action.dismiss.send(last, account.name).status() == 204
      expect account.client.get("/me/seats").status() == 401
    }
  })
}

test "an admin who fights back while they're being shut out still loses" {
  (action, status) = each((Action.dismiss, 401), (Action.demote, 403), (Action.reset, 401))
  set_time_limit(120s)
  with_server(() => {
    root = log_in("root")
    bea = join(root, "bea", "admin")
    (_, against_root, for_herself) = simulate(
      only: [],
      () => tasks.all(
        () => action.send(root, "bea").status(),
        () => action.send(bea, "root").status(),
        () => Action.make_admin.send(bea, "bea").status(),
      ),
    )

    for refused in [against_root, for_herself] { expect refused == 403 or refused == status }
    expect bea.post("/people", `{"name":"dee"}`).status() == status
    expect root.post("/people", `{"name":"dee"}`).status() == 201
  })
}

test "an account from ADMIN_NAME can be shut out, whatever it's called" {
  name = each("Boss", "Ops Admin", "René", ".x", "Ops@example.com", "a%b?c#d", `a\b`, "管理者")
  action = each(Action.all)
  with_server(() => {
    restart_as(name)
    login = json.object().put("name", name).put("password", "{name} password").finish()
    earlier = scenarios.as_user("earlier").with_login(anonymous().post("/login", login))
    restart_as("root2")
    expect action.send(log_in("root2"), name).status() == if action is :reset { 200 } else { 204 }
    expect earlier.delete("/people/root").status()
      == if action is :dismiss | :reset { 401 } else { 403 }
  })
}

test "an account from ADMIN_NAME gets no warning, whatever it's called, even while it's being reset" {
  (name, spelling) =
    each(("Boss", "boss"), ("René", "René"), ("Ops@example.com", "Ops@example.com"))
  with_server(() => {
    restart_as(name)
    expect not warns_on_restart_as(spelling)
    restart_as("root2")
    expect Action.reset.send(log_in("root2"), name).status() == 200
    expect not warns_on_restart_as(name)
  })
}

test "a dismissed admin loses their seats, by either spelling of their name" {
  spelling = each("Boss", "boss")
  with_server(() => {
    restart_as("Boss")
    restart_as("root2")
    root2 = log_in("root2")
    _ = scenes.set_profile(root2, "boss", ["coding"], 5)
    _ = scenes.book(root2, [scenes.interview("i1", "c1", "2027-03-02T10:00", "coding:boss")])
    expect Action.dismiss.send(root2, spelling).status() == 204
    expect scenes.panel(root2, "i1") == "-"
  })
}
