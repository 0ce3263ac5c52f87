// How a refused correction says what clashes. An error's own message is logged, and so can't have
// names in it. They go in its sentence, which `spell_out` sends in place of that message.
import error
import json { Json }
import server/http { Request, Response }
import ./booking
import ./correcting { Clash }
import ./staffing { Conflict }

const field = "candidate"

pub fn refusal_for(clash: Clash) -> error.Error {
  refusal = match clash {
    :double_booked((other, _)) => error.with_sentence(
      booking.busy_candidate_error(),
      `the candidate has another interview at that time, {interview}`,
      [("interview", other)],
    )
    :same_candidate(person, (other, _)) => error.with_sentence(
      Conflict.same_candidate.to_error(),
      `{person} already has a seat with that candidate, in interview {interview}`,
      [("person", person), ("interview", other)],
    )
  }

  error.with_field(refusal, field)
}

// Only `refusal_for` makes a 409 about this field. A name that isn't valid gets 400, and the
// route's other failures aren't about the candidate.
fn is_clash(failure: error.Error) -> Bool {
  failure.status == 409 and error.field_of(failure) == field
}

data Refusal is Json { error: Text, message: Text, field: Text }

// Sends a clash as `http.coded_errors` would, but with its sentence as the message. Any other
// failure is passed on.
pub fn spell_out(_: Request, failure: error.Error) -> Response {
  if not is_clash(failure) { fail failure }
  (sentence, values) = failure.sentence() else fail failure
  var message = "{field}: {sentence}"
  for (name, value) in values { message = message.replace("\{{name}\}", value) }
  http.json(409, json.encode(Refusal { error: failure.client_code(), message, field }))
}
