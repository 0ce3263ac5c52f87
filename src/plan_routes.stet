// The routes for the plan: the chains that are proposed, and the seats that have none.
import error
import server/http { Request, Response }
import server/verbs { Verbs }
import ./access { Coordinator, Lead }
import ./committing
import ./replanning
import ./state { database }
import ./views { ChainView, PlanView }

pub fn add_routes(edit router: http.Router<Text>) {
  router.read("GET /plan", show_plan)
  router.write("POST /plan", plan_again)
  router.read("GET /chains/:id", show_chain)
  router.write("POST /chains/:id/commit", commit)
}

fn show_plan(_: Coordinator, request: Request) -> PlanView {
  now = Clock.now()
  database.read(request, state => PlanView(state, now))
}

data Focus is http.Query { interview: Text? = none }

// Other changes plan by themselves. This is for searching harder where a search was cut short.
fn plan_again(by: Coordinator, request: Request, focus: Focus) -> Response {
  database.write(request, by.caller, (state, tx) => {
    if focus.interview is some(id) and state.seats.count_under(id) == 0 {
      fail error.not_found("no interview has that id")
    }

    replanning.replan(edit state, edit tx, focus.interview)
    http.json_of(200, PlanView(state, tx.now))
  })
}

fn show_chain(_: Coordinator, request: Request, id: Str) -> ChainView {
  database.read(request, state => ChainView(id, error.found(state.chains.get(id))))
}

fn commit(by: Lead, request: Request, id: Str) -> Response {
  database.write(request, by.caller, (state, tx) => {
    committing.commit(edit state, id, tx.now)

    // Those who moved have left seats that may have been in the way of other chains.
    replanning.replan(edit state, edit tx)
    http.json_of(200, ChainView(id, error.found(state.chains.get(id))))
  })
}
