// The routes for booked interviews. None of them changes an interview's time.
import json { Json }
import settings
import zone
import server/http { Request, Response }
import server/verbs { Verbs }
import ./access { Coordinator }
import ./booking { NewInterview }
import ./state { database }

pub fn add_routes(edit router: http.Router<Text>) {
  router.with(http.Options { max_body: 2_000_000 }, group => group.write("POST /interviews", book))
}

type Batch = List<NewInterview> where it.size <= 1_000, "can't have more than 1,000 interviews"
data Bookings is Json { interviews: Batch }
data Booked is Json { booked: Int }

fn book(by: Coordinator, request: Request, bookings: Bookings) -> Response {
  database.write(request, by.caller, (state, _) => {
    booking.book_all(edit state, bookings.interviews, settings.Given<zone.Zone>.get())
    http.json_of(201, Booked { booked: bookings.interviews.size })
  })
}
