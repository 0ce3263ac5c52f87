// The routes by which replacements see and answer their offers.
import json { Json }
import server/http { Request, Response, SignedIn }
import server/verbs { Verbs }
import ./access { Coordinator }
import ./answers
import ./replanning
import ./schedule { Name }
import ./state { database }
import ./views { MoveView, PlanView }

pub fn add_routes(edit router: http.Router<Text>) {
  router.read("GET /me/offers", list_offers)
  router.write("POST /chains/:id/confirm", confirm)
  router.write("POST /chains/:id/decline", decline)
  router.write("POST /chains/:id/withdraw", withdraw)
}

// It has only the caller's own moves.
data Offer { chain: Text, moves: List<MoveView> }
data Offers is Json { offers: List<Offer> }

fn list_offers(caller: SignedIn<Text>, request: Request) -> Offers {
  database.read(request, state => {
    name = state.interviewer_of(caller.id) else return Offers { offers: [] }
    asking = state.chains.all_with_key(it => it.interviewer, name).to_list()
    offers = asking.map(((id, chain)) => {
      Offer { chain: id, moves: views.moves_of(chain).filter(move => move.interviewer == name) }
    })

    Offers { offers }
  })
}

fn confirm(caller: SignedIn<Text>, request: Request, id: Str) -> Response {
  database.write(request, caller, (state, tx) => {
    answers.confirm(edit state, id, answers.respondent(state, id, tx.user_id), tx.now)
    http.empty(204)
  })
}

// Someone who has confirmed may still decline, until the chain is committed.
fn decline(caller: SignedIn<Text>, request: Request, id: Str) -> Response {
  database.write(request, caller, (state, tx) => {
    name = answers.respondent(state, id, tx.user_id)
    answers.rule_out(edit state, id, name, :declined, tx.now)
    replanning.replan(edit state, edit tx, ended: id)
    http.empty(204)
  })
}

data Withdrawal is Json { without: Name }

// This is for a replacement who doesn't answer, and would otherwise hold up the seat for good.
fn withdraw(by: Coordinator, request: Request, id: Str, withdrawal: Withdrawal) -> Response {
  database.write(request, by.caller, (state, tx) => {
    answers.rule_out(edit state, id, withdrawal.without, :withdrawn, tx.now)
    replanning.replan(edit state, edit tx, ended: id)
    http.json_of(200, PlanView(state, tx.now))
  })
}
