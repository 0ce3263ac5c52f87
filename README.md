# Interview Panel Bulk Swaps

An HTTP service that restaffs booked interviews when interviewers drop out, and leaves candidates'
times alone. A coordinator uploads the absences, and the service proposes a chain of swaps for each
seat that they empty, or says why it can't. Each replacement confirms or declines their own move. A
lead commits a fully confirmed chain, and a declined one is worked out again. Chains don't depend on
each other, so they can be committed in any order.

## Running it

    stet build
    ADMIN_NAME=root ADMIN_PASSWORD='a long password' tmp/main

It listens on 127.0.0.1:8080 (`HOST`, `PORT`) and keeps its data in data/ (`DATA`). `TIME_ZONE`, such
as `Europe/Berlin`, says where a week begins, and is UTC by default.

In this example Dee is away for a design interview. Only Ann can stand in, so Bo takes over her
coding interview.

```sh
api() { curl -s -X "$2" "127.0.0.1:8080$3" -H "Authorization: Bearer $1" ${4:+--json "$4"}; }
field() { grep -o "\"$1\":\"[^\"]*" | head -1 | cut -d'"' -f4; }
log_in() { curl -s 127.0.0.1:8080/login -d "name=$1" -d 'password=a long password' | field token; }
hire() {
  code=$(api $root POST /people '{"name": "'$1'"}' | field code)
  curl -s 127.0.0.1:8080/join --json '{"code": "'$code'", "password": "a long password"}'
  api $root PUT /interviewers/$1 '{"skills": '$2', "weekly_limit": 5}'
}

root=$(log_in root)
hire ann '["coding","design"]'; hire bo '["coding"]'; hire dee '["design"]'

api $root POST /interviews '{"interviews": [
  {"id": "i1", "candidate": "c1", "start": "2040-03-06T10:00:00Z", "end": "2040-03-06T11:00:00Z",
   "seats": [{"skill": "design", "interviewer": "dee"}]},
  {"id": "i2", "candidate": "c2", "start": "2040-03-06T10:00:00Z", "end": "2040-03-06T11:00:00Z",
   "seats": [{"skill": "coding", "interviewer": "ann"}]}]}'

api $root POST /absences '{"absences": [
  {"interviewer": "dee", "start": "2040-03-05T00:00:00Z", "end": "2040-03-08T00:00:00Z"}]}'

chain=$(api $root GET /plan | field id)
for name in ann bo; do api $(log_in $name) POST /chains/$chain/confirm; done
api $root POST /chains/$chain/commit
api $root GET /interviews
```

## Routes
Each role may also use the routes above its own.

| Who | Route | What it does |
|-|-|-|
| Anyone | `POST /join` `{code, password}` | Accepts an invitation |
| | `POST /login` `{name, password}` | Returns a bearer `token`, which `POST /logout` ends |
| Interviewer | `GET /me/seats`, `GET /me/offers` | Their upcoming seats, and the moves they're asked to make |
| | `POST /chains/:id/confirm`, `POST /chains/:id/decline` | Answers for their own moves |
| Coordinator | `PUT /interviewers/:name` `{skills, weekly_limit}` | Makes an account an interviewer. `GET /interviewers` lists them |
| | `POST /interviews` `{interviews}` | Books them all or none. A seat with no `interviewer` is planned for |
| | `GET /interviews?since=&cursor=`, `GET /interviews/:id` | Shows them. `next` is the next page's cursor |
| | `DELETE /interviews/:id` | Cancels one |
| | `POST /absences` `{absences}` | Saves them all or none, and returns the plan |
| | `GET /absences?cursor=`, `DELETE /absences/:id` | Lists those that aren't over, or removes one |
| | `GET /plan`, `GET /chains/:id` | Previews the proposed `chains`, and lists the `unfilled` seats |
| | `POST /plan?interview=` | Plans again, and searches harder for that interview |
| | `POST /chains/:id/withdraw` `{without}` | Works a chain out again without someone who doesn't answer |
| Lead | `POST /chains/:id/commit` | Makes all of a chain's moves, once it `is_ready` |
| Admin | `POST /people` `{name}` | Invites someone, and returns the `code` to hand to them |
| | `PUT /people/:name/role` `{role}` | Sets `interviewer`, `coordinator`, `lead` or `admin` |
| | `DELETE /people/:name`, `POST /people/:name/reset` | Dismisses someone, or gives them a new `code` |

A refusal has an `error` code and a `message`, and for an upload, the `field` at fault. A write that
repeats an `idempotency-key` header isn't done twice. An unfilled seat has one of these reasons:

- `nobody_qualified`: nobody has its skill.
- `nobody_available`: all who do are absent, or have declined that interview or been withdrawn from it.
- `no_chain`: no chain was found that fits beside the others.
- `search_cut_short`: planning ran out of work on a very large schedule. `POST /plan?interview=`
  searches further.

It holds 1,000 interviewers, 10,000 upcoming seats and 10,000 absences that aren't over. An upload
has up to 1,000 items, a panel up to 20 seats, and an interview lasts up to 24 hours.

## How it's checked
**Proved,** taking the store's word for how its tables work:
- No route changes the time of a booked interview.
- No route gives someone two seats that overlap, or two with the same candidate.
- No route records a confirmation for anyone but the interviewer who is signed in.
- A commit only succeeds if everyone in the chain has confirmed. Each of them then has their seat,
  and no seat that was filled is empty.
- The function that gives someone a seat only does so if they have its skill, aren't absent, and
  stay within their limit for that week. Which week an interview is in is only tested.

**Checked on every write,** which saves nothing if it breaks one:
- Nobody who gets a seat is over their weekly limit.
- A booked seat goes to someone else only by a chain, which a lead commits whole.
- A seat is emptied only if its holder is absent or has lost its skill.
- A chain's moves never change.

**Only tested:**
- Finding chains. On small random schedules, the planner finds a shortest chain for a seat whenever
  a brute-force model does, and any subset of its chains keeps the rules. It isn't guaranteed to fill
  the most seats possible.
- That an absence empties the seats that it touches, that every empty seat has a chain or is listed,
  that a limit can't be lowered below what's booked, and that a candidate's interviews don't overlap.
- Who may use each route, commits that race with other writes, crashes and disk faults during a
  commit, and the largest sizes on the built program.
