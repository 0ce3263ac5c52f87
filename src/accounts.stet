// Listing, inviting and dismissing people, giving them roles, and logging in and out.
import error
import json { Json }
import server/account
import server/auth
import server/http { Anyone, NoLimit, Request, Response, SignedIn }
import server/members
import server/password_reset
import server/verbs { Verbs }
import ./access { Admin, Role }
import ./replanning
import ./schedule { Interviewer, Name }
import ./staffing
import ./state { database }

pub fn add_routes(edit router: http.Router<Text>) {
  router.read("GET /people", list)
  router.write("POST /people", invite)
  router.write("PUT /people/:name/role", set_role)
  router.write("POST /people/:name/reset", reset)
  router.write("DELETE /people/:name", dismiss)
  router.write("POST /logout", log_out)

  // These hash a password, so they get a longer time limit.
  router.with(members.slow, group => {
    group.write("POST /join", join)
    group.write("POST /login", log_in)
  })
}

data PersonView { name: Text, role: Role, is_dismissed: Bool }
data People is Json { people: List<PersonView> }

fn list(_: Admin, request: Request) -> People {
  everyone = database.members()
  request.compute(() => {
    people = everyone.list().items.map(member => {
      PersonView { name: member.name, role: access.role_of(member), is_dismissed: member.disabled }
    })

    People { people: people.sorted_by(person => person.name[..]) }
  })
}

data Invitation is Json { name: Name }

// Replies with a code, which the admin hands over. Inviting someone again replaces their code.
fn invite(admin: Admin, request: Request, invitation: Invitation) -> Response {
  code = auth.new_token()
  response = database.write(request, admin, (_, tx) => {
    permission = members.as_staff(admin)
    _ = password_reset.invite_by_hand(edit tx, invitation.name, code, permission, database)
    http.json_of(201, invitation)
  })

  response.with_token("code", code)
}

// ADMIN_NAME needn't be a `Name`, so an account is also found by its exact spelling.
fn find_member(everyone: members.Members, name: Str) -> members.Member {
  member = error.found(everyone.by_name(name))
  if Name.of(name) is none and name != member.name { fail error.not_found() }
  member
}

data NewRole is Json { role: Role }

fn set_role(admin: Admin, request: Request, name: Str, new: NewRole) -> Response {
  database.write(request, admin, (_, tx) => {
    member = find_member(tx.members, name)
    members.set_role(edit tx, member.id, new.role.rank, members.as_staff(admin), database)
    http.empty(204)
  })
}

data ResetAccount is Json { name: Text }

// For someone who has forgotten their password, or is back after being dismissed. It ends their
// sessions, and replies with a new code.
fn reset(admin: Admin, request: Request, name: Str) -> Response {
  code = auth.new_token()
  response = database.write(request, admin, (_, tx) => {
    (member, permission) = (find_member(tx.members, name), members.as_staff(admin))
    members.enable(edit tx, member.id, permission, database)
    members.set_password(edit tx, member.id, members.no_password(), permission, database)
    _ = password_reset.invite_by_hand(edit tx, name, code, permission, database)
    http.json_of(200, ResetAccount { name })
  })

  response.with_token("code", code)
}

// Shuts someone out. An interviewer also loses their skills, and with them their seats and offers.
fn dismiss(admin: Admin, request: Request, name: Str) -> Response {
  database.write(request, admin, (state, tx) => {
    member = find_member(tx.members, name)
    members.disable(edit tx, member.id, members.as_staff(admin), database)
    if state.interviewer_of(member.id) is some(listed_as)
        and state.interviewers.get(listed_as) is some(interviewer) {
      staffing.save_interviewer(
        edit state,
        Name(listed_as),
        Interviewer { ..interviewer, skills: [] },
        tx.now,
      ) catch _ {
        panic("someone with no skills has no seats to be over a limit with")
      }

      replanning.replan(edit state, edit tx)
    }

    http.empty(204)
  })
}

data Acceptance is Json { code: Text, password: account.Password }

// server/members limits wrong guesses at these two itself.
fn join(_: Anyone<NoLimit>, request: Request, form: Acceptance) -> Response {
  password_reset.finish(request, form.code, form.password, database, (_, _) => http.empty(204))
}

fn log_in(_: Anyone<NoLimit>, request: Request) -> Response {
  members.log_in_by_name(request, database)
}

fn log_out(caller: SignedIn<Text>, request: Request) -> Response {
  members.log_out(request, caller, database)
}
