# Notes

## Rules that must always hold
1. An interview's time never changes, and nor do its seats or their skills. All of its seats show the
   same candidate, and only a correction changes that. A correction moves nobody on any panel. If
   it's refused, it changes nothing, and the clash that it names is real.
2. Nobody is booked in two places at once, whether they're an interviewer or a candidate.
3. Nobody is put over their weekly limit, by a new seat or by a lower limit. No restart, in any time
   zone, lets someone be over it in a week where they have an interview to come.
4. Nobody is assigned to the same candidate twice, counting interviews that are over.
5. A chain moves people only after each has confirmed their own move, and a lead has committed it, so
   an ask moves nobody by itself. It's committed whole or not at all, and never empties a seat that
   was properly filled.
6. Nobody is given a seat that they aren't qualified for, or are absent for, or is left in one
   that's still to come.
7. An interview that has begun keeps its panel, unless it's canceled.
8. Nobody is offered, or moved into, an interview that they declined, even if they're asked for or
   nobody else can take the seat. The same goes for one that they were withdrawn from, until a
   coordinator asks for them for one of its seats.
9. Neither an ask nor rerouting ends another seat's firm chain. After rerouting, every seat that had
   a chain still has one.
10. Someone is listed with no obstacles exactly when they could be given the seat, with nobody else
    moving, and no rule would break.
11. An absence that overlaps no interview never costs a seat its chain. Planning and asking give the
    same answers with it as without it.
12. Whoever starts the service can shut out any admin, and no request lets an admin gain that power
    over their equals.

## Other rules
### Interviews
- A period includes its start and not its end, so interviews may be back to back.
- Once an interview has begun, an empty seat in it is no longer planned for or listed.
- Past interviews may be booked, so that they count toward limits and candidates already met.
- An interview may be canceled even if it's over, and is then forgotten: it no longer counts toward
  limits or candidates already met. Its id can be booked at any time, as a new interview, and no
  confirmation or decline carries over.
- Past interviews, absences and ended chains are kept for ever, in memory.
- Neither a booking nor a correction is refused for clashing with a proposed chain, even a firm one.
  That chain is worked out again, whichever interviews it moves people into.
- A corrected interview's panel counts as having met the new candidate, and no longer the old one.
  Sending the name that it already has doesn't plan again.

### Interviewers and absences
- An interviewer has up to 50 skills, and a weekly limit from 0 to 1,000, which counts interviews and
  not hours.
- An absence, a lost skill or a dismissal empties the upcoming seats that it affects at once. Each
  stays empty until a chain is committed, and no longer counts toward that person's limit.
- Uploading the same absence twice saves it once.
- Someone whose absence is removed is offered their old seat as soon as they have room for it, unless
  it has a firm chain. They may be offered another seat in its place, when that fills both.

### Chains and answers
- A move frees its mover from one seat at most. A seat that could only be filled by freeing someone
  from two that they hold is listed as unfilled.
- Direct replacements are found first, soonest seat first, and go to whoever is least busy that week.
- A proposed chain stays as it is, unless it stops working or one of its interviews begins. While
  it isn't firm, it may also be rerouted to fill another seat, or give way to a pinned chain or to
  someone who is back. It's then `outdated`.
- If a change leaves room for only one of two chains, a firm one beats one that isn't. Otherwise the
  one with fewer unconfirmed moves is kept.
- A chain that's worked out again needs everyone's confirmation afresh.
- A chain that has ended still shows the candidates that it offered, and whether it was pinned.
- One answer or withdrawal covers all of someone's moves in a chain. Until the commit, someone who has
  confirmed may still decline or be withdrawn.
- The service sends no notifications. Replacements look at `GET /me/offers`, which doesn't show pins.

### Asks
- Asking for the person whom a seat's chain starts with pins that chain, with its id and
  confirmations. Asking for anyone else outdates it, even if it's pinned, and is refused if it has a
  confirmation.
- An ask lifts a withdrawal for the whole of that interview, and it stays lifted when the pinned chain
  ends. When the service asks again by itself, it lifts none.
- A pin is forgotten if the named person declines or is withdrawn, or asking again would be refused.
- The rest of a pinned chain spares other seats' offers, as planning does, even if that takes more
  moves. But the named person never leaves a seat just to keep an offer that isn't firm.
- If one change breaks many pins, they share the work of one ask. A pin whose share runs out is
  forgotten, as for `search_cut_short`. One that needs only one move takes no share.
- Someone with no obstacles may still have to leave a seat, or be refused, because of an offer in a
  firm chain.

### Names and accounts
- Names of people, skills, candidates and interviews are 1 to 64 lower-case letters, digits or `._-@+`,
  and don't start with a dot. `ADMIN_NAME` needn't be, and the routes under `/people/:name` also take
  it as it was spelled, percent-encoded.
- `GET /people` spells an `ADMIN_NAME` as it was given. Names are sorted by their bytes, so capitals
  come first.
- An admin could sign in as someone by resetting their password, which is why leads can't manage
  accounts.
- An account from `ADMIN_NAME` keeps its power through a reset. It loses it for good once it's given
  a role through the service, even `admin`, and is then like any other account with that role.
- An `ADMIN_NAME` that an account already has promotes nobody, and the service still starts. The log
  then has a warning, unless that account came from `ADMIN_NAME`, still has that power, and isn't
  dismissed. It needn't be the latest such account, and may be waiting to use a reset code.
