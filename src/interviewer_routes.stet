// The routes for who can interview, in what, and how often.
import error
import json { Json }
import server/http { Request, Response }
import server/verbs { Verbs }
import ./access { Coordinator }
import ./replanning
import ./schedule { Interviewer, Name, Skills, WeeklyLimit }
import ./staffing
import ./state { database }

pub fn add_routes(edit router: http.Router<Text>) {
  router.read("GET /interviewers", list)
  router.write("PUT /interviewers/:name", save)
}

data Profile is Json { skills: Skills, weekly_limit: WeeklyLimit }
data InterviewerView is Json { name: Text, skills: List<Name>, weekly_limit: Int }

fn view(name: Str, interviewer: Interviewer) -> InterviewerView {
  InterviewerView { name, skills: interviewer.skills, weekly_limit: interviewer.weekly_limit }
}

data InterviewerList is Json { interviewers: List<InterviewerView> }

fn list(_: Coordinator, request: Request) -> InterviewerList {
  database.read(request, state => {
    InterviewerList {
      interviewers: state.interviewers.all().map(row => view(row.key(), row.value())),
    }
  })
}

// An interviewer needs an account first, since nobody else can confirm their moves.
fn save(by: Coordinator, request: Request, name: Name, profile: Profile) -> Response {
  database.write(request, by.caller, (state, tx) => {
    member = tx.members.by_name(name) else fail error.not_found("no account has that name")
    if member.disabled {
      fail error.conflict("that person has been dismissed", code: "dismissed")
    }

    Profile { skills, weekly_limit } = profile
    interviewer = Interviewer { account: member.id, skills, weekly_limit }
    staffing.save_interviewer(edit state, name, interviewer, tx.now) catch conflict {
      fail conflict.to_error()
    }

    replanning.replan(edit state, edit tx)
    http.json_of(200, view(name, interviewer))
  })
}
