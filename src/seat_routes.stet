// The routes by which a coordinator chooses someone for an empty seat.
import json { Json }
import server/http { Request, Response }
import server/verbs { Verbs }
import ./access { Coordinator }
import ./answers
import ./asking
import ./options { Option }
import ./replanning
import ./schedule { Name }
import ./state { database }
import ./views { ChainView }

pub fn add_routes(edit router: http.Router<Text>) {
  router.read("GET /interviews/:id/seats/:seat/options", list_options)
  router.write("POST /interviews/:id/seats/:seat/ask", ask)
}

data OptionList is Json { options: List<Option> }

fn list_options(_: Coordinator, request: Request, id: Name, seat: Int) -> OptionList {
  now = Clock.now()
  database.read(request, state => {
    empty = options.open_seat(state, (id, seat), now)
    OptionList { options: options.list(state, (id, seat), empty) }
  })
}

data Ask is Json { interviewer: Name }

fn ask(by: Coordinator, request: Request, id: Name, seat: Int, wanted: Ask) -> Response {
  database.write(request, by.caller, (state, tx) => {
    pinned = asking.ask(edit state, edit tx, (id, seat), wanted.interviewer)
    replanning.replan(edit state, edit tx)
    http.json_of(200, ChainView(pinned, answers.open_chain(state, pinned, tx.now)))
  })
}
