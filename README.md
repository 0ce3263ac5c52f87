# Interview Panel Bulk Swaps

This HTTP service restaffs booked interviews when interviewers drop out, and leaves candidates' times
alone. A coordinator uploads the absences, and the service finds qualified replacements, moving other
people between panels when that frees the right person. It lists what it couldn't fill, and says why.

- A **seat** is one place on an interview's panel, and needs one skill. An absence empties it.
- A **move** is one person taking a seat. They may have to leave another seat to do so.
- A **chain** is a list of moves that fills one empty seat. Each move after the first fills the seat
  that the previous person left, and the last person leaves none.
- An **offer** is a move that has been proposed to someone, who confirms or declines it.

Nobody moves until everyone in a chain has confirmed, and a lead commits it. A declined chain is worked
out again. Chains don't depend on each other, so they can be committed in any order.

## An example
Build the service and start it, with no data/ folder left from an earlier run:

    stet build
    ADMIN_NAME=root ADMIN_PASSWORD='a long password' tmp/main

Then run this in a second terminal, with bash and curl 7.82 or later. Dee is away for a design
interview. Only Ann can stand in, so Bo takes over her coding interview, which is at the same time.

```sh
call() { curl -s -X "$2" "127.0.0.1:8080$3" -H "Authorization: Bearer $1" ${4:+--json "$4"}; }
field() { grep -o "\"$1\":\"[^\"]*" | cut -d'"' -f4; }
log_in() { curl -s 127.0.0.1:8080/login -d "name=$1" -d 'password=a long password' | field token; }
hire() {
  code=$(call $root POST /people '{"name": "'$1'"}' | field code)
  curl -s 127.0.0.1:8080/join --json '{"code": "'$code'", "password": "a long password"}'
  echo hired $(call $root PUT /interviewers/$1 '{"skills": '$2', "weekly_limit": 5}' | field name)
}

root=$(log_in root)
hire ann '["coding","design"]'; hire bo '["coding"]'; hire dee '["design"]'

call $root POST /interviews '{"interviews": [
  {"id": "i1", "candidate": "c1", "start": "2040-03-06T10:00:00Z", "end": "2040-03-06T11:00:00Z",
   "seats": [{"skill": "design", "interviewer": "dee"}]},
  {"id": "i2", "candidate": "c2", "start": "2040-03-06T10:00:00Z", "end": "2040-03-06T11:00:00Z",
   "seats": [{"skill": "coding", "interviewer": "ann"}]}]}'; echo

plan=$(call $root POST /absences '{"absences": [
  {"interviewer": "dee", "start": "2040-03-05T00:00:00Z", "end": "2040-03-08T00:00:00Z"}]}')
echo the chain asks $(echo "$plan" | field interviewer)

chain=$(echo "$plan" | field id)
for name in ann bo; do call $(log_in $name) POST /chains/$chain/confirm; done
call $root POST /chains/$chain/commit | field status
for id in i1 i2; do echo $id has $(call $root GET /interviews/$id | field interviewer); done
```

You should see the lines below. Both interviews keep their time, and `echo "$plan"` shows the whole
chain as it was proposed.

```text
hired ann
hired bo
hired dee
{"booked":2}
the chain asks ann bo
committed
i1 has ann
i2 has bo
```

## Settings
The service listens on 127.0.0.1:8080 (`HOST`, `PORT`) and keeps its data in data/ (`DATA`).
`ADMIN_NAME` and `ADMIN_PASSWORD` create an admin's account. `TIME_ZONE`, such as `Europe/Berlin`, says
where a week begins, and is UTC by default.

## Routes
Each role may also use the routes above its own.

| Who | Route | What it does |
|-|-|-|
| Anyone | `POST /join` `{code, password}` | Accepts an invitation |
| | `POST /login` `{name, password}` | Returns a bearer `token`, which `POST /logout` ends |
| Interviewer | `GET /me/seats`, `GET /me/offers` | Their upcoming seats, and the moves they're asked to make |
| | `POST /chains/:id/confirm`, `POST /chains/:id/decline` | Answers for their own moves |
| Coordinator | `PUT /interviewers/:name` `{skills, weekly_limit}` | Makes an account an interviewer. `GET /interviewers` lists them |
| | `POST /interviews` `{interviews}` | Books them all or none. A seat with no `interviewer` is planned for |
| | `GET /interviews?since=&cursor=`, `GET /interviews/:id` | Shows them. `next` is the next page's cursor |
| | `PUT /interviews/:id/candidate` `{candidate}` | Corrects a mistyped candidate, even in the past, and returns the interview |
| | `DELETE /interviews/:id` | Cancels one |
| | `POST /absences` `{absences}` | Saves them all or none, and returns the plan |
| | `GET /absences?since=&cursor=` | Lists those that end after `since`, which is now if it's left out |
| | `DELETE /absences/:id` | Removes one, even if it's over. That changes no panel |
| | `GET /plan`, `GET /chains/:id` | Previews the proposed `chains`, and lists the `unfilled` seats |
| | `POST /plan?interview=` | Plans again, and searches harder for that interview. An unknown id gets 404 |
| | `POST /chains/:id/withdraw` `{without}` | Works a chain out again without someone who doesn't answer |
| | `GET /interviews/:id/seats/:seat/options` | Lists everyone with an empty seat's skill, and their `obstacles` |
| | `POST /interviews/:id/seats/:seat/ask` `{interviewer}` | Returns a chain that gives them the seat, and `is_pinned` |
| Lead | `POST /chains/:id/commit` | Makes all of a chain's moves, once it `is_ready` |
| Admin | `POST /people` `{name}` | Invites someone, and returns the `code` to hand to them |
| | `GET /people` | Lists every account's `name`, `role` and `is_dismissed` |
| | `PUT /people/:name/role` `{role}` | Sets `interviewer`, `coordinator`, `lead` or `admin` |
| | `DELETE /people/:name`, `POST /people/:name/reset` | Dismisses someone, or gives them a new `code` |

### Refusals and repeats
A refusal has an `error` code and a `message`, and for an upload, the `field` at fault. A write that
repeats an `idempotency-key` header isn't done twice.

### Unfilled seats
A seat that has no chain is listed with one of these reasons:

- `nobody_qualified`: nobody has its skill.
- `nobody_available`: all who do are absent, or have declined that interview or been withdrawn from it.
- `no_chain`: no chain was found that fits beside the others.
- `search_cut_short`: planning ran out of work. That's usual when many seats can't be filled, even
  with 30 interviewers. `POST /plan?interview=` searches further. In a full team of hundreds, even
  that may miss a chain of two moves, which asking for the right person by name can find.

### A seat's options
Seats are numbered from 0. Both routes for a seat give 404, then 409 `begun`, then 409 `seat_filled`.
An option has the person's `load` in that week and their `weekly_limit`. Its `obstacles` are any of
`declined`, `withdrawn`, `absent`, `same_candidate`, `double_booked` and `over_limit`. Offers don't
count, only seats held. The fewest obstacles come first, then the lowest load.

### Asking for someone
A coordinator can ask for someone by name, which gives the seat a *pinned* chain that starts with them.
A chain is *firm* if it's pinned, or anyone has confirmed it.

An ask lifts that person's withdrawal from the interview, and has other chains that are in its way
worked out again, unless they're firm. It's refused with the first that applies of
`not_an_interviewer`, `not_qualified`, `declined`, `absent`, `already_confirmed`, and `no_chain` or
`search_cut_short`. If a pinned chain stops working, or someone else in it declines or is withdrawn,
the service asks for the named person again, or else plans the seat as usual.

### Rerouting
To fill a seat, planning may reroute chains that aren't firm, which are then `outdated`. It moves one
offer out of someone's way if it can. As a last resort it moves two, if that person has no obstacles,
only those offers keep them from the seat, and both offered seats can go directly to others who have
room beside their own offers. If such an offer is a later move of its chain, the moves before it are
offered again. Nothing is ended unless all of those seats get chains. It doesn't move three offers
from one person, or two if anyone would have to give up a seat or another offer to take them over.

Each kind of rerouting has its own share of work in each write, and tries the soonest seats first.
For two offers that's a few hundred tries in a team of 1,000, and far more in a small one. When it
runs out, the offers stay as they are, and each seat that's left keeps the reason from its own
search, which may be `no_chain`. `POST /plan?interview=` tries that interview's seats first.

### Correcting a candidate
A correction outdates each proposed chain with a move into that interview, even a firm one, since
people agreed to the old name. It gets 409 `double_booked` if the candidate has another interview at
that time, or else 409 `same_candidate` if someone on the panel has another seat with them. That holds
even if the interviews are over. The `message` names the other interview, and for `same_candidate` the
person. If there are several clashes, it names one. The way out for a past interview is to cancel it,
and book it again under the right name, with that person's seat empty. The rest of its panel then
count as having met the candidate.

### Limits
The service holds 1,000 interviewers, 10,000 upcoming seats and 10,000 absences that aren't over.
Dismissed people still count toward the 1,000. An upload has up to 1,000 items, a panel has 1 to 20
seats, and an interview lasts up to 24 hours. A write that needs over a second of work gets 422, saves
nothing, and has to be split. That can happen if people have many hundreds of absences that are each
longer than three days.

## Looking after the service
### Accounts and admins
The code for an invitation or a reset works once, and expires after 7 days.

An account that's created from `ADMIN_NAME` may dismiss, demote and reset every admin who was given
that role through the service, and every account from an earlier `ADMIN_NAME`. Ordinary admins can't
do that to any admin, nobody can do it to themselves, and a restart doesn't undo it. So to take the
service back, start it with an `ADMIN_NAME` that no account has. Accounts that an admin invited or
reset outlast that admin, as do their codes, so dismiss or reset those too if you don't trust them.

### Changing the time zone
The service refuses to start if `TIME_ZONE` would put an interview in another week than the one that
it counts in, and names one of them. Those that started more than 14 days ago don't matter. To change
the zone anyway, start in the old zone, cancel those interviews, and book them again in the new one.

### Earlier builds
- An earlier build can't open data in which this one has saved a pin or a withdrawal, if that build is
  from before asking by name was added. Take a backup if you may go back to one.
- If an earlier build booked interviews in two zones, so that the service starts in neither, cancel
  them with that build, which still opens the data.
- Withdrawals that were saved before an ask could lift them count as declines.
- An account that was created before `ADMIN_NAME` gave power over other admins is an ordinary admin.

## How it's checked
The rules about who may sit on a panel are proved, within the limits below. Finding the chains is only
tested, so a commit checks every move again. `stet prove --thorough` checks the proofs, and
`stet test --thorough --scripts` runs the tests.

### Proved for every route and job
- An interview keeps its time, its seats and their skills, until it's canceled whole. Once it has
  begun, it also keeps the people on its panel.
- All of an interview's seats have the same candidate, and only a correction changes it. A correction
  changes nothing else about any seat, so it moves nobody.
- Nobody has two seats that overlap, or two with the same candidate, and no candidate has two
  interviews that overlap.
- Nobody is given a seat that puts them over their weekly limit. Nobody is left over it, as by a
  lower limit, in a week where they have an interview to come. An interview counts in the week,
  from Monday to Sunday, in which it starts.
- Nobody is given a seat that they aren't qualified for, or are absent for. Nor does a lost skill
  or a new absence leave them in one that's still to come.
- A seat is emptied only if its holder is absent for it or has lost its skill.
- A booked seat goes to someone else only by a commit. That makes all of its chain's moves, for the
  times and skills that were offered, and everyone who takes or leaves a seat has confirmed it.
- A chain's moves never change, and one that has ended stays as it is.
- A chain is confirmed or declined in someone's name only from their own account.
- Nobody is moved into an interview that they've declined or are withdrawn from. Both last until
  it's canceled, except that a withdrawal may end when a pinned chain names them for one of its seats.

### Proved of single steps
The code that calls each step is only tested. It can refuse a request for
other reasons, such as a full service, a dismissed account or another item in the same upload.
- A booking or a commit finds someone unfit for a seat only if they aren't an interviewer with its
  skill, are absent, have another seat at that time or with that candidate, or are at their limit.
  That doesn't cover whom planning or an ask passes over.
- A seat's options list everyone with its skill. Someone has no obstacles exactly when they're fit
  for it in that sense, and haven't declined the interview or been withdrawn from it.
- An ask changes no seat, undoes no decline, and lifts no withdrawal but the named person's from that
  interview. Planning changes no seat, decline or withdrawal, even when it asks again for a pin.
- An interviewer's new skills and limit are saved, unless someone would be left over their limit.
- A candidate is found to be busy only if they have an interview that overlaps.
- A correction puts the name that it's given on that interview and no other, and leaves declines and
  withdrawals alone. The name that's there already changes nothing. It's turned down only if there's
  no such interview, or the candidate would be in two places at once or meet someone twice. It then
  changes nothing, and the other interview and the person that it finds really do clash. Putting them
  in the `message` is only tested.
- An absence is saved, unless its person isn't an interviewer.
- A time zone is refused exactly when it would change the week of an interview that's to come, or
  that started in the last 14 days. That's enough to count every upcoming week right, in any real zone.
- A new account from `ADMIN_NAME` gets a rank above an ordinary admin's, and above every account in
  the list that this step is given. That the list is complete, and what a rank allows, is only tested.

### Where the proofs stop
- They take the libraries' word for how the store's tables work, who is signed in, and a time zone's
  offsets.
- They show that a new server keeps the rules, and that each change does. Nothing rechecks rows that
  were saved before a rule was added.
- "Begun" and "to come" go by the machine's clock. If that's set back, an interview can be to come
  again, with someone on it who has since become absent.
- A candidate is known only by the name that was typed. Someone can meet them twice if one interview
  is under another spelling, or was canceled after it took place.
- They're about what's stored. That a route saves what it was sent and nothing more, and replies with
  what's stored, is only tested. For example, no proof stops a withdrawal from also being saved as a
  decline.

### Checked on every write
These rules aren't proved, but a write that breaks one saves nothing.
- Only a lead or an admin commits a chain.
- No proposed chain offers someone an interview that they declined or are withdrawn from.
- An ask ends no other seat's firm chain, unless one of that chain's interviews has begun. This check
  would miss a pinned chain with no confirmations being replaced by a new pinned one.
- The chain that an ask returns starts by giving that person that seat.
- An interviewer stays with their own account.

The rules that are proved for every route are checked on every write too, apart from the one about
overlaps and meeting a candidate twice. src/state.tests breaks rules on purpose, to see that they're
refused.

### Only tested
- On small random schedules, the planner finds a shortest chain for a seat whenever a brute-force
  model does, and any subset of its chains keeps the rules. Seats at one time are filled as fully as
  direct replacements allow, even in a crowded week. It isn't guaranteed to fill the most seats
  possible.
- On such schedules, a brute-force model finds no seat left that handing two offers directly to others
  would fill. Rerouting also ends no firm chain, and every seat that had a chain still has one.
- Pinned chains are compared with the same model, and asking again gives what an ask would.
- Absences that overlap no interview change no plan and no ask, however little work there is.
- The options have the right obstacles and order, and a refused ask gives the right reason.
- A correction outdates the chains that it spoils, and they're worked out again.
- Someone who is back is offered their old seats, unless they're needed for another.
- Every empty seat has a chain or is listed, and a proposed chain can be committed once it's confirmed.
- Each start checks its zone before it serves, over random runs of restarts and bookings.
- Over random runs of restarts and requests, a model agrees on which admins may dismiss, demote and
  reset which, and on when a start warns about `ADMIN_NAME`.
- An unknown id in a path, or in `POST /plan?interview=`, gets 404 and changes nothing.
- Each role is refused the routes that aren't for it, and codes expire. An interviewer can't learn of a
  colleague's absence, or of its chain, if that doesn't ask them.
- A commit is raced against a decline, a withdrawal, another commit, a booking, a cancellation, an
  absence, a new profile, a dismissal and a correction. An ask is raced against another and against a
  confirmation, and two corrections race for one name. Each race is tried in a sample of task orders.
- A commit is tried with crashes and disk faults, and the built program at its largest sizes.
