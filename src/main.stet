// A service that restaffs booked interviews by chains of swaps when interviewers drop out.
//
// Settings: ADMIN_NAME and ADMIN_PASSWORD for the top admin, TIME_ZONE for where a week begins,
// DATA for the data's folder, HOST and PORT to listen on, and HOSTS for the server's names.

import cores
import settings
import system
import tzdata
import server/auth
import server/config
import server/http
import server/jobs
import server/members
import server/saved_state
import ./absence_routes
import ./access { Role }
import ./accounts
import ./answer_routes
import ./correcting
import ./interview_routes
import ./interviewer_routes
import ./plan_routes
import ./replanning
import ./seat_routes
import ./state { database }
import ./time_zones

// No other route or job makes a correction.
claim never uses correcting.correct except [interview_routes.correct]

fn add_routes(edit router: http.Router<Text>) {
  accounts.add_routes(edit router)
  interviewer_routes.add_routes(edit router)
  interview_routes.add_routes(edit router)
  absence_routes.add_routes(edit router)
  plan_routes.add_routes(edit router)
  seat_routes.add_routes(edit router)
  answer_routes.add_routes(edit router)
  router.background(() => {
    jobs.when_due(database, state => state.chains.times(it => it.deadline), replanning.lapse)
  })

  router.health("/healthz", () => true)
}

fn sign_in(request: http.SignInRequest) -> auth.SignIn<Text> {
  members.identify_caller(request, database.members())
}

// Creates the account for ADMIN_NAME, or warns if that name is taken by one that lacks its power.
fn add_top_admin() {
  everyone = database.members()

  // The library would warn about this account too, since it's below the rank that a new one gets.
  if Env.get("ADMIN_NAME") is some(name)
      and everyone.by_name(name) is some(account)
      and access.is_working_top_admin(account) {
    return
  }

  top_rank = access.rank_above(everyone.list().items)
  members.add_admin_from_env("ADMIN_NAME", "ADMIN_PASSWORD", database, role: top_rank)
}

fn main() {
  system.private_file_modes()  // so that this machine's other users can't read what it saves
  host = settings.host("HOST") else "127.0.0.1"
  port = settings.port("PORT") else 8080
  time_zone = tzdata.load(Env.get("TIME_ZONE") else "UTC")
    else fail settings.invalid("TIME_ZONE", "it isn't a name such as Europe/Berlin")
  http_config = http.Config { max_body: 65_536, logged_params: ["id"], staff_role: Role.admin.rank }

  // Check the settings first, since opening the data may upgrade it, and that can't be undone.
  http_config.validate(host)
  with saved_state.Store = database.open(), settings.Given = settings.give(time_zone) {
    time_zones.check_weeks(database.state().value, time_zone, Clock.now())
    add_top_admin()
    cores.each(config.core_count(port), _ => {
      http.serve(
        host,
        port,
        http_config,
        sign_in,
        http.coded_errors,
        add_routes,
        store: database.upkeep(),
      )
    })
  }
}
