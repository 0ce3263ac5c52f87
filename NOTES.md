# Notes

## Open questions
None.

## Rules that must always hold
1. A candidate's interview time never changes, and nor do its seats or their skills.
2. Nobody is booked in two places at once, whether they're an interviewer or a candidate.
3. Nobody is put over their weekly limit, by a new seat or by a lower limit. No restart, in any time
   zone, lets someone be over it in a week where they have an interview to come.
4. Nobody is assigned to the same candidate twice.
5. A chain is committed whole or not at all, and never empties a seat that was properly filled.
6. A chain moves people only after each has confirmed their own move, and a lead has committed it.
7. Nobody is given a seat that they aren't qualified for, or are absent for, or is left in one
   that's still to come.
8. An interview that has begun keeps its panel, unless it's canceled.
9. Nobody is offered, or moved into, an interview that they declined. The same goes for one that they
   were withdrawn from, until a coordinator asks for them for one of its seats.
10. Whoever starts the service can shut out any admin, and no request lets an admin gain that power
    over their equals.
11. Asking for someone never moves anybody by itself, never undoes a decline, and never ends another
    seat's firm chain. A chain is firm if it's pinned, or anyone has confirmed it.
12. Someone is listed with no obstacles exactly when they could be given the seat, with nobody else
    moving, and no rule would break.
13. A correction never changes an interview's time, its seats, their skills, or who is on any panel.
14. Nothing but a correction changes an interview's candidate, and all of its seats always show the
    same one.
15. An absence that overlaps no interview never costs a seat its chain. Planning and asking give the
    same answers with it as without it.
16. When planning reroutes offers to fill a seat, it ends no firm chain, and every seat that had a
    chain still has one.
17. A refused correction changes nothing, and the clash that it names is real.

## Other rules
- A period includes its start and not its end, so interviews may be back to back.
- A weekly limit counts interviews, and not hours. A week runs from Monday to Sunday in one time zone
  for the whole service, and an interview counts in the week that it starts.
- "The same candidate twice" covers all of a candidate's interviews, including those that are over.
- Once an interview has begun, an empty seat in it is no longer planned for or listed.
- Past interviews may be booked, so that they count toward limits and candidates already met.
- An interview may be canceled even if it's over, and is then forgotten: it no longer counts toward
  limits or candidates already met. Its id can be booked at any time, as a new interview, and no
  confirmation or decline carries over.
- Past interviews, absences and ended chains are kept for ever, in memory.
- A booking is refused if it breaks a rule, or if its candidate has another interview at that time.
  It isn't refused for clashing with a proposed chain, which is worked out again.
- A corrected interview keeps its id, its declines and withdrawals, and who dropped out of each seat.
  Other interviews under the old name stay as they are. Its panel counts as having met the new
  candidate, and no longer the old one.
- A correction isn't refused for clashing with a proposed chain, even a firm one. A chain that would
  now have someone meet a candidate twice is worked out again, whichever interviews it moves people
  into.
- Sending the name that an interview already has changes nothing, and doesn't plan again.
- Names of people, skills, candidates and interviews are 1 to 64 lower-case letters, digits or `._-@+`,
  and don't start with a dot. `ADMIN_NAME` needn't be, and the routes under `/people/:name` also take
  it as it was spelled, percent-encoded.
- An interviewer has up to 50 skills, and a weekly limit from 0 to 1,000.
- Losing a skill, or being dismissed, empties the upcoming seats that needed it.
- A limit can't be lowered below someone's load in a week where they have an interview to come.
- An absence empties its seats as soon as it's uploaded. Each stays empty until a chain fills it, and
  no longer counts toward that person's limit.
- Uploading the same absence twice saves it once. Removing an absence doesn't put anyone back, but
  they're offered their old seat as soon as they have room for it, unless it has a firm chain. They
  may be offered another seat in its place, when that fills both.
- A move frees its mover from one seat at most. A seat that could only be filled by freeing someone
  from two that they hold is listed as unfilled.
- Direct replacements are found first, soonest seat first, and go to whoever is least busy that week.
- A proposed chain stays as it is, unless it stops working or one of its interviews begins. While
  it isn't firm, it may also be rerouted to fill another seat, or give way to a pinned chain or to
  someone who is back. It's then `outdated`.
- If a change leaves room for only one of two chains, a firm one beats one that isn't. Otherwise the
  one with fewer unconfirmed moves is kept.
- Asking for the person whom a seat's chain starts with pins that chain, with its id and
  confirmations. Asking for anyone else outdates it, even if it's pinned, and is refused if it has a
  confirmation.
- If the named person declines a pinned chain or is withdrawn from it, the seat is planned as usual.
  If it stops working, or someone else in it declines or is withdrawn, the service asks for the named
  person again, and lifts no withdrawal. If that would be refused, the pin is forgotten.
- The rest of a pinned chain spares other seats' offers, as planning does, even if that takes more
  moves. But the named person never leaves a seat just to keep an offer that isn't firm.
- If one change breaks many pins, they share the work of one ask. A pin whose share runs out is
  forgotten, as for `search_cut_short`. One that needs only one move takes no share.
- Someone with no obstacles may still have to leave a seat, or be refused, because of an offer in a
  firm chain. A seat with a chain counts as empty until the commit.
- A chain that has ended still shows the candidates that it offered, and whether it was pinned.
  `GET /me/offers` doesn't show pins.
- One answer covers all of someone's moves in a chain. They may decline after confirming, until the
  commit. They're then kept out of those interviews, and the same goes for a withdrawal.
- A decline can't be undone, even if nobody else can take the seat. Someone who has confirmed may be
  withdrawn. Withdrawals that were saved before they could be lifted count as declines.
- An ask lifts a withdrawal for the whole of that interview and no other, and it stays lifted when
  the pinned chain ends.
- A chain that's worked out again needs everyone's confirmation afresh.
- The service sends no notifications. Replacements find their offers at `GET /me/offers`.
- An admin could sign in as someone by resetting their password, which is why leads can't manage
  accounts.
- An account from `ADMIN_NAME` keeps its power through a reset. It loses it for good once it's given
  a role through the service, even `admin`, and is then like any other account with that role.
- An `ADMIN_NAME` that an account already has promotes nobody, and the service still starts. Accounts
  from before `ADMIN_NAME` had this power are ordinary admins. The log then has a warning, unless that
  account came from `ADMIN_NAME`, still has that power, and isn't dismissed. It needn't be the latest
  such account, and may be waiting to use a reset code.
- `GET /people` spells an `ADMIN_NAME` as it was given. Names are sorted by their bytes, so capitals
  come first.
