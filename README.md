# Interview Panel Bulk Swaps

An HTTP service that restaffs booked interviews when interviewers drop out, and leaves candidates'
times alone. A coordinator uploads the absences, and the service proposes a chain of swaps for each
seat that they empty, or says why it can't. Each replacement confirms or declines their own move. A
lead commits a fully confirmed chain, and a declined one is worked out again. Chains don't depend on
each other, so they can be committed in any order. A coordinator can also see who could take a seat,
and ask for one of them by name.

## Running it

    stet build
    ADMIN_NAME=root ADMIN_PASSWORD='a long password' tmp/main

It listens on 127.0.0.1:8080 (`HOST`, `PORT`) and keeps its data in data/ (`DATA`). `TIME_ZONE`, such
as `Europe/Berlin`, says where a week begins, and is UTC by default.

It refuses to start if `TIME_ZONE` would put an interview in another week than the one that it counts
in, and names one of them. Those that started more than 14 days ago don't matter. To change the
zone anyway, start in the old zone, cancel those interviews, and book them again in the new one. If
an earlier build booked such interviews in two zones, so that neither starts, cancel them with that
build, which still opens the data. An earlier build can't open data in which this one has saved a
pin or a withdrawal, so take a backup if you may go back.

An account that's created from `ADMIN_NAME` may dismiss, demote and reset every admin who was given
that role through the service, and every account from an earlier `ADMIN_NAME`. Ordinary admins can't
do that to any admin, nobody can do it to themselves, and a restart doesn't undo it. So to take the
service back, start it with an `ADMIN_NAME` that no account has. Accounts that an admin invited or
reset outlast that admin, as do their codes, so dismiss or reset those too if you don't trust them.

In this example Dee is away for a design interview. Only Ann can stand in, so Bo takes over her
coding interview.

```sh
api() { curl -s -X "$2" "127.0.0.1:8080$3" -H "Authorization: Bearer $1" ${4:+--json "$4"}; }
field() { grep -o "\"$1\":\"[^\"]*" | head -1 | cut -d'"' -f4; }
log_in() { curl -s 127.0.0.1:8080/login -d "name=$1" -d 'password=a long password' | field token; }
hire() {
  code=$(api $root POST /people '{"name": "'$1'"}' | field code)
  curl -s 127.0.0.1:8080/join --json '{"code": "'$code'", "password": "a long password"}'
  api $root PUT /interviewers/$1 '{"skills": '$2', "weekly_limit": 5}'
}

root=$(log_in root)
hire ann '["coding","design"]'; hire bo '["coding"]'; hire dee '["design"]'

api $root POST /interviews '{"interviews": [
  {"id": "i1", "candidate": "c1", "start": "2040-03-06T10:00:00Z", "end": "2040-03-06T11:00:00Z",
   "seats": [{"skill": "design", "interviewer": "dee"}]},
  {"id": "i2", "candidate": "c2", "start": "2040-03-06T10:00:00Z", "end": "2040-03-06T11:00:00Z",
   "seats": [{"skill": "coding", "interviewer": "ann"}]}]}'

api $root POST /absences '{"absences": [
  {"interviewer": "dee", "start": "2040-03-05T00:00:00Z", "end": "2040-03-08T00:00:00Z"}]}'

chain=$(api $root GET /plan | field id)
for name in ann bo; do api $(log_in $name) POST /chains/$chain/confirm; done
api $root POST /chains/$chain/commit
api $root GET /interviews
```

## Routes
Each role may also use the routes above its own.

| Who | Route | What it does |
|-|-|-|
| Anyone | `POST /join` `{code, password}` | Accepts an invitation |
| | `POST /login` `{name, password}` | Returns a bearer `token`, which `POST /logout` ends |
| Interviewer | `GET /me/seats`, `GET /me/offers` | Their upcoming seats, and the moves they're asked to make |
| | `POST /chains/:id/confirm`, `POST /chains/:id/decline` | Answers for their own moves |
| Coordinator | `PUT /interviewers/:name` `{skills, weekly_limit}` | Makes an account an interviewer. `GET /interviewers` lists them |
| | `POST /interviews` `{interviews}` | Books them all or none. A seat with no `interviewer` is planned for |
| | `GET /interviews?since=&cursor=`, `GET /interviews/:id` | Shows them. `next` is the next page's cursor |
| | `PUT /interviews/:id/candidate` `{candidate}` | Corrects a mistyped candidate, even in the past, and returns the interview |
| | `DELETE /interviews/:id` | Cancels one |
| | `POST /absences` `{absences}` | Saves them all or none, and returns the plan |
| | `GET /absences?since=&cursor=` | Lists those that end after `since`, which is now if it's left out |
| | `DELETE /absences/:id` | Removes one, even if it's over. That changes no panel |
| | `GET /plan`, `GET /chains/:id` | Previews the proposed `chains`, and lists the `unfilled` seats |
| | `POST /plan?interview=` | Plans again, and searches harder for that interview. An unknown id gets 404 |
| | `POST /chains/:id/withdraw` `{without}` | Works a chain out again without someone who doesn't answer |
| | `GET /interviews/:id/seats/:seat/options` | Lists everyone with an empty seat's skill, and their `obstacles` |
| | `POST /interviews/:id/seats/:seat/ask` `{interviewer}` | Returns a chain that gives them the seat, and `is_pinned` |
| Lead | `POST /chains/:id/commit` | Makes all of a chain's moves, once it `is_ready` |
| Admin | `POST /people` `{name}` | Invites someone, and returns the `code` to hand to them |
| | `GET /people` | Lists every account's `name`, `role` and `is_dismissed` |
| | `PUT /people/:name/role` `{role}` | Sets `interviewer`, `coordinator`, `lead` or `admin` |
| | `DELETE /people/:name`, `POST /people/:name/reset` | Dismisses someone, or gives them a new `code` |

A refusal has an `error` code and a `message`, and for an upload, the `field` at fault. A write that
repeats an `idempotency-key` header isn't done twice. An unfilled seat has one of these reasons:

- `nobody_qualified`: nobody has its skill.
- `nobody_available`: all who do are absent, or have declined that interview or been withdrawn from it.
- `no_chain`: no chain was found that fits beside the others.
- `search_cut_short`: planning ran out of work. That's usual when many seats can't be filled, even
  with 30 interviewers. `POST /plan?interview=` searches further. In a full team of hundreds, even
  that may miss a chain of two moves, which asking for the right person by name can find.

Seats are numbered from 0. Both routes for a seat give 404, then 409 `begun`, then 409 `seat_filled`.
An option has the person's `load` in that week and their `weekly_limit`. Its `obstacles` are any of
`declined`, `withdrawn`, `absent`, `same_candidate`, `double_booked` and `over_limit`. Offers don't
count, only seats held. The fewest obstacles come first, then the lowest load.

A chain is *firm* if it's pinned, or anyone has confirmed it. A firm chain is never rerouted. An ask
lifts that person's withdrawal from the interview, and has other chains that are in its way worked
out again, unless they're firm. It's refused with the first that applies of `not_an_interviewer`,
`not_qualified`, `declined`, `absent`, `already_confirmed`, and `no_chain` or `search_cut_short`. If a
pinned chain stops working, or someone else in it declines or is withdrawn, the service asks for the
named person again, or else plans the seat as usual.

To fill a seat, planning may reroute chains that aren't firm, which are then `outdated`. It moves one
offer out of someone's way if it can. As a last resort it moves two, if that person has no obstacles,
only those offers keep them from the seat, and both offered seats can go directly to others who have
room beside their own offers. If such an offer is a later move of its chain, the moves before it are
offered again. Nothing is ended unless all of those seats get chains. It doesn't move three offers
from one person, or two if anyone would have to give up a seat or another offer to take them over.

Each kind of rerouting has its own share of work in each write, and tries the soonest seats first.
For two offers that's a few hundred tries in a team of 1,000, and far more in a small one. When it
runs out, the offers stay as they are, and each seat that's left keeps the reason from its own
search, which may be `no_chain`. `POST /plan?interview=` tries that interview's seats first.

A correction outdates each proposed chain with a move into that interview, even a firm one, since
people agreed to the old name. It gets 409 `double_booked` if the candidate has another interview at
that time, or else 409 `same_candidate` if someone on the panel has another seat with them. That holds
even if the interviews are over. The `message` names the other interview, and for `same_candidate` the
person. If there are several clashes, it names one. The way out for a past interview is to cancel it,
and book it again under the right name, with that person's seat empty. The rest of its panel then
count as having met the candidate.

It holds 1,000 interviewers, 10,000 upcoming seats and 10,000 absences that aren't over. Dismissed
people still count toward the 1,000. An upload has up to 1,000 items, a panel up to 20 seats, and an
interview lasts up to 24 hours. A write that needs over a second of work gets 422, saves nothing, and
has to be split. That can happen if people have many hundreds of absences that are each longer than
three days.

## How it's checked
**Proved for every route and job:**
- An interview keeps its time, its seats and their skills, until it's canceled whole. Once it has
  begun, it also keeps the people on its panel.
- All of an interview's seats have the same candidate, and only a correction changes it. A correction
  changes nothing else about any seat, so it moves nobody.
- Nobody has two seats that overlap, or two with the same candidate, and no candidate has two
  interviews that overlap.
- Nobody is given a seat that puts them over their weekly limit. Nobody is left over it, as by a
  lower limit, in a week where they have an interview to come. An interview counts in the week,
  from Monday to Sunday, in which it starts.
- Nobody is given a seat that they aren't qualified for, or are absent for. Nor does a lost skill
  or a new absence leave them in one that's still to come.
- A seat is emptied only if its holder is absent for it or has lost its skill.
- A booked seat goes to someone else only by a commit. That makes all of its chain's moves, for the
  times and skills that were offered, and everyone who takes or leaves a seat has confirmed it.
- A chain's moves never change, and one that has ended stays as it is.
- A chain is confirmed or declined in someone's name only from their own account.
- Nobody is moved into an interview that they've declined or are withdrawn from. Both last until
  it's canceled, except that a withdrawal may end when a pinned chain names them for one of its seats.

**Proved of single steps.** The code that calls each step is only tested. It can refuse a request for
other reasons, such as a full service, a dismissed account or another item in the same upload.
- A booking or a commit finds someone unfit for a seat only if they aren't an interviewer with its
  skill, are absent, have another seat at that time or with that candidate, or are at their limit.
  That doesn't cover whom planning or an ask passes over.
- A seat's options list everyone with its skill. Someone has no obstacles exactly when they're fit
  for it in that sense, and haven't declined the interview or been withdrawn from it.
- An ask changes no seat, undoes no decline, and lifts no withdrawal but the named person's from that
  interview. Planning changes no seat, decline or withdrawal, even when it asks again for a pin.
- An interviewer's new skills and limit are saved, unless someone would be left over their limit.
- A candidate is found to be busy only if they have an interview that overlaps.
- A correction puts the name that it's given on that interview and no other, and leaves declines and
  withdrawals alone. The name that's there already changes nothing. It's turned down only if there's
  no such interview, or the candidate would be in two places at once or meet someone twice. It then
  changes nothing, and the other interview and the person that it finds really do clash. Putting them
  in the `message` is only tested.
- An absence is saved, unless its person isn't an interviewer.
- A time zone is refused exactly when it would change the week of an interview that's to come, or
  that started in the last 14 days. That's enough to count every upcoming week right, in any real zone.
- A new account from `ADMIN_NAME` gets a rank above an ordinary admin's, and above every account in
  the list that this step is given. That the list is complete, and what a rank allows, is only tested.

**Where the proofs stop:**
- They take the libraries' word for how the store's tables work, who is signed in, and a time zone's
  offsets.
- They show that a new server keeps the rules, and that each change does. Nothing rechecks rows that
  were saved before a rule was added.
- "Begun" and "to come" go by the machine's clock. If that's set back, an interview can be to come
  again, with someone on it who has since become absent.
- A candidate is known only by the name that was typed. Someone can meet them twice if one interview
  is under another spelling, or was canceled after it took place.
- They're about what's stored. That a route saves what it was sent and nothing more, and replies with
  what's stored, is only tested. For example, no proof stops a withdrawal from also being saved as a
  decline.

**Checked on every write,** which saves nothing if it breaks one. These aren't proved:
- Only a lead or an admin commits a chain.
- No proposed chain offers someone an interview that they declined or are withdrawn from.
- An ask ends no other seat's firm chain, unless one of that chain's interviews has begun. This check
  would miss a pinned chain with no confirmations being replaced by a new pinned one.
- The chain that an ask returns starts by giving that person that seat.
- An interviewer stays with their own account.

The rules that are proved for every route are checked on every write too, apart from the one about
overlaps and meeting a candidate twice. src/state.tests breaks rules on purpose, to see that they're
refused.

**Only tested:**
- Finding chains. On small random schedules, the planner finds a shortest chain for a seat whenever
  a brute-force model does, and any subset of its chains keeps the rules. Seats at one time are
  filled as fully as direct replacements allow, even in a crowded week. It isn't guaranteed to fill
  the most seats possible.
- That no seat is left which handing two offers directly to others would fill, against a brute-force
  model on small random schedules. On those, rerouting also ends no firm chain, and every seat that
  had a chain still has one.
- Finding pinned chains, against the same model, and that asking again gives what an ask would.
- That absences which overlap no interview change no plan and no ask, however little work there is.
- Which obstacles are listed, the order of the options, and why an ask is refused.
- That a correction outdates the chains that it spoils, and that they're worked out again.
- That someone who is back is offered their old seats, unless they're needed for another.
- That every empty seat has a chain or is listed, and that a proposed chain can be committed once
  it's confirmed.
- That each start checks its zone before it serves, over random runs of restarts and bookings.
- Which admins may dismiss, demote and reset which, and when a start warns about `ADMIN_NAME`, against
  a model, over random runs of restarts and requests.
- That an unknown id in a path, or in `POST /plan?interview=`, gets 404 and changes nothing.
- Who may use each route, and that an interviewer can't learn of a colleague's absence, or of its
  chain, if that doesn't ask them.
- A commit that races with a decline, a withdrawal, another commit, a booking, a cancellation, an
  absence, a new profile, a dismissal or a correction, an ask that races with another or with a
  confirmation, and two corrections to one name. Each race is tried in a sample of task orders.
- Crashes and disk faults during a commit, and the largest sizes on the built program.
