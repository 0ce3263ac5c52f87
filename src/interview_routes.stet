// The routes for booked interviews. None of them changes an interview's time.
import error
import json { Json }
import settings
import zone
import server/http { Request, Response, SignedIn }
import server/verbs { Verbs }
import ./access { Coordinator }
import ./booking { NewInterview }
import ./correcting { Clash }
import ./correction_errors
import ./replanning
import ./schedule { Name }
import ./staffing
import ./state { State, database }
import ./views { SeatView }

pub fn add_routes(edit router: http.Router<Text>) {
  router.with(http.Options { max_body: 4_000_000 }, group => group.write("POST /interviews", book))
  router.read("GET /interviews", list)
  router.read("GET /interviews/:id", show)
  router.write("DELETE /interviews/:id", cancel)
  router.with_errors(correction_errors.spell_out, group => {
    group.write("PUT /interviews/:id/candidate", correct)
  })

  router.read("GET /me/seats", list_own_seats)
}

type Batch = List<NewInterview> where it.size <= 1_000, "can't have more than 1,000 interviews"
data Bookings is Json { interviews: Batch }
data Booked is Json { booked: Int }

fn book(by: Coordinator, request: Request, bookings: Bookings) -> Response {
  database.write(request, by.caller, (state, tx) => {
    booking.book_all(edit state, bookings.interviews, settings.Given<zone.Zone>.get())
    state.check_room(tx.now)
    replanning.replan(edit state, edit tx)
    http.json_of(201, Booked { booked: bookings.interviews.size })
  })
}

fn cancel(by: Coordinator, request: Request, id: Name) -> Response {
  database.write(request, by.caller, (state, tx) => {
    booking.cancel(edit state, id)
    replanning.replan(edit state, edit tx)
    http.empty(204)
  })
}

data Correction is Json { candidate: Name }

fn correct(by: Coordinator, request: Request, id: Name, correction: Correction) -> Response {
  database.write(request, by.caller, (state, tx) => {
    has_changed = correcting.correct(edit state, id, correction.candidate) catch Clash(clash) {
      fail correction_errors.refusal_for(clash)
    }

    if has_changed { replanning.replan(edit state, edit tx) }
    http.json_of(200, error.found(find_interview(state, id)))
  })
}

data PanelSeat { skill: Text, interviewer: Text? }
PanelSeat is Json { writes_null = true }

data InterviewView is Json {
  id: Text,
  candidate: Text,
  start: Moment,
  end: Moment,
  seats: List<PanelSeat>,
}

fn find_interview(state: State, id: Str) -> InterviewView? {
  seats = state.seats.all().under(id).values()
  slot = (try seats.first()).slot
  InterviewView {
    id,
    candidate: slot.candidate,
    start: slot.start,
    end: slot.end,
    seats: seats.map(seat => PanelSeat { skill: seat.skill, interviewer: seat.holder }),
  }
}

fn show(_: Coordinator, request: Request, id: Name) -> InterviewView {
  database.read(request, state => error.found(find_interview(state, id)))
}

// `since` is the earliest start to list, which is now if it's left out.
data Wanted is http.Query { since: Moment? = none, cursor: Text = "" }
data InterviewPage is Json { interviews: List<InterviewView>, next: Text? }

fn list(_: Coordinator, request: Request, wanted: Wanted) -> InterviewPage {
  since = wanted.since else Clock.now()
  database.read(request, state => {
    rows = state.seats.all_by(it => it.start).from(since)
    page = rows.page(wanted.cursor, views.page_size, ((id, number), _) => {
      if number == 0 { find_interview(state, id) } else { none }
    })

    InterviewPage { interviews: page.items, next: page.next }
  })
}

data OwnSeats is Json { seats: List<SeatView> }

// The caller's seats in the interviews that are still to come.
fn list_own_seats(caller: SignedIn<Text>, request: Request) -> OwnSeats {
  now = Clock.now()
  database.read(request, state => {
    name = state.interviewer_of(caller.id) else return OwnSeats { seats: [] }
    seats = state.seats.get_all(staffing.upcoming_seats(state, name, now))
    OwnSeats { seats: seats.map(((id, seat)) => SeatView(id, seat.slot, seat.skill)) }
  })
}
