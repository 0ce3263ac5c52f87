// The routes by which a coordinator chooses someone for an empty seat.
import json { Json }
import server/http { Request }
import server/verbs { Verbs }
import ./access { Coordinator }
import ./options { Option }
import ./schedule { Name }
import ./state { database }

pub fn add_routes(edit router: http.Router<Text>) {
  router.read("GET /interviews/:id/seats/:seat/options", list_options)
}

data OptionList is Json { options: List<Option> }

fn list_options(_: Coordinator, request: Request, id: Name, seat: Int) -> OptionList {
  now = Clock.now()
  database.read(request, state => {
    empty = options.open_seat(state, (id, seat), now)
    OptionList { options: options.list(state, (id, seat), empty) }
  })
}
