// The routes for absences.
import error
import json { Json }
import server/http { Request, Response }
import server/saved_state { Tx }
import server/verbs { Verbs }
import ./access { Coordinator }
import ./replanning
import ./schedule { Absence, Name }
import ./staffing
import ./state { State, database }
import ./views

pub fn add_routes(edit router: http.Router<Text>) {
  router.with(http.Options { max_body: 500_000 }, group => group.write("POST /absences", upload))
  router.read("GET /absences", list)
  router.write("DELETE /absences/:id", remove)
}

data NewAbsence { interviewer: Name, start: Moment, end: Moment }
  where start < end, "must end after it starts"

type Batch = List<NewAbsence> where it.size <= 1_000, "can't have more than 1,000 absences"
data Upload is Json { absences: Batch }

// Replies with the plan.
fn upload(by: Coordinator, request: Request, sent: Upload) -> Response {
  database.write(request, by.caller, (state, tx) => {
    add_all(edit state, edit tx, sent.absences)
    state.check_room(tx.now)
    replanning.replan(edit state, edit tx)
    http.json_of(200, views.PlanView(state, tx.now))
  })
}

fn add_all(edit state: State, edit tx: Tx, absences: [NewAbsence]) {
  claim state.only_empties_seats(old state, tx.now) and state.adds_no_load(old state)
  claim state.only_adds_absences_around_seats(old state, tx.now)

  for position, new in absences {
    absence = Absence { interviewer: new.interviewer, start: new.start, end: new.end }
    staffing.add_absence(edit state, tx.new_id(), absence, tx.now) catch conflict {
      fail error.with_field(conflict.to_error(), "absences[{position}].interviewer")
    }
  }
}

data Wanted is http.Query { since: Moment? = none, cursor: Text = "" }
data AbsenceView is Json { id: Text, interviewer: Text, start: Moment, end: Moment }
data AbsencePage is Json { absences: List<AbsenceView>, next: Text? }

// Lists the absences that end after `since`, which is now if it's left out.
fn list(_: Coordinator, request: Request, wanted: Wanted) -> AbsencePage {
  since = wanted.since else Clock.now()
  database.read(request, state => {
    rows = state.absences.all_by(it => it.end).after(since)
    page = rows.page(wanted.cursor, views.page_size, (id, absence) => {
      AbsenceView { id, interviewer: absence.interviewer, start: absence.start, end: absence.end }
    })

    AbsencePage { absences: page.items, next: page.next }
  })
}

fn remove(by: Coordinator, request: Request, id: Str) -> Response {
  database.write(request, by.caller, (state, tx) => {
    if not state.absences.has(id) { fail error.not_found() }
    state.absences.remove(id)
    replanning.replan(edit state, edit tx)
    http.empty(204)
  })
}
