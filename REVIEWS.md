# Reviews

## 2027-01-08, of 557cf68
**No bug found.** Two gaps that the documents already name are for the owner to decide, below.

Tried on the built program:
- About 700,000 random writes on small schedules, with some 1,000 kills and restarts, against a model
  that was written for this review. It checked the panels, the options, the reasons, corrections,
  pins, old seats, that any subset of the chains keeps the rules, and that no chain of up to four
  moves was missed that fits beside the others.
- 300 races of two commits with a correction, a decline or a booking.
- The routes as a stranger, an interviewer and a coordinator, inviting a name that's taken, repeated
  idempotency keys, and a second server on the same data.
- Dates in the years 0, 1969 and 9999, a week's edges as the clocks change, a restart in another zone,
  odd names, paging, and a confirmed, pinned chain that reaches its deadline.
- Up to 1,000 interviewers and 10,000 seats in many shapes, including 10,000 offers to one person and
  chains of 1,000 moves. No write that was timed took over 0.3 s, except among long absences. Booking
  10,000 seats took 0.5 s where each person had 100 of those, and got the 422 that README.md warns of
  where each had 500.

Not tried: a clock that's set back, damaged files, and data from earlier builds.

### For the owner to decide
1. **A refused correction lets someone meet a candidate twice.** This follows from the first open
   question in NOTES.md. Ann and Bo held i1 in the past, booked as `kmi`, and Bo held i2 the next day,
   with `kim`. Correcting i1 to `kim` gets 409 `same_candidate`, because of Bo. Now book i3 for `kim`,
   in the future, with an empty seat. It's offered to Ann, who has met Kim, and the commit gets 200.
   Should a clash between interviews that are over stop a correction?
2. **A seat can stay unfilled though it's easy to fill,** even after `POST /plan?interview=`.
   README.md doesn't promise to fill the most seats. In both cases here, asking for the right person
   by name fills every seat. Is that enough?
   - *Two unconfirmed offers are in the way.* Ann has coding and design, Bo and Cy coding, and Dee
     design, all with a limit of 5. On one day, Cy holds i1 (coding, 10 to 11) and i2 (coding, 11 to
     12), Dee holds i3 (design, 10 to 12), and Bo holds i4 (coding, 14 to 15), each with its own
     candidate. Upload absences for Cy and Dee. Ann is offered i1 and i2, and i3 gets `no_chain`. But
     Bo is free to take i1 and i2, and Ann to take i3.
   - *A chain of two moves is missed in a large, full team.* Give p000 to p249 coding, a limit of 10,
     and 10 seats each in one week. Zed has coding and design, a limit of 1, and a design seat that
     week. Zoe has design, and is free. Book an empty coding seat that week, at another time. Zed
     could take it, and Zoe take his, but it gets `search_cut_short` at each of three tries. With 200
     in the team, that chain is found.

## 2027-01-08, of f8f1289
**No bug found.** This looked where the review above didn't. Four more points are for the owner.

Tried on the built program:
- Data from four earlier builds, with a decline, a withdrawal and a half-confirmed chain, and going
  back to each with and without a pin. README.md's way out for data from two zones works.
- Over 300 starts on files that were cut short, zeroed, changed by a bit or removed. After a clean
  stop, it refused to start or lost nothing. After a kill, it could also drop a damaged end of the
  journal, and logged that. Also a file that can't grow, a linked folder, and one replaced while in use.
- Inviting an equal or a higher admin again to get their code, inviting someone who was dismissed,
  and repeating an invitation, a reset or an upload with a very large reply.
- Times with odd offsets or fractions, misspelled and repeated fields, and odd queries.
- 18 random weeks in teams of 40 to 900, where a dozen people leave and come back. Planning again
  ended no chain, and in the end every seat had an offer of one move.
- The largest sizes with up to 56,000 recent past seats as well. The slowest upload of absences took
  0.6 s with 14,000 of those, and 0.8 s with 56,000. Also 9,990 offers rerouted by one booking, and
  10,000 chains that lapse within ten seconds, some while the server is down.

A clock that's set back was tried only in a test of planning and committing, on 300 random schedules.

### For the owner to decide
1. **Absences in other weeks make the search give up far sooner.** README.md allows
   `search_cut_short`, but doesn't name this cause. Should absences that touch no interview cost seats?
   - Give p00 to p59 coding, a limit of 10, and 10 coding seats each, every 8 hours from 2040-03-05 at
     09:00. On that day Zed (coding and design, limit 1) holds a design seat at 12:00, and Al (coding
     and ml, limit 1) a coding seat at 14:00. Zoe has design, and is free. Each interview has one
     seat and its own candidate, and lasts an hour. Book an empty ml seat on the 6th at 16:00, and
     it gets a chain of Al, Zed and Zoe.
   - Start again, and before that booking give each of the 60 a lunch hour on the 160 days from
     March 12. Now the seat gets `search_cut_short`, also after `POST /plan?interview=`. Unlike in
     the review above, asking by name doesn't help: only Al has ml, and asking for him gets 409
     `search_cut_short`, in 12 ms.
   - In a random, nearly full team of 300, a dozen people left 90 seats, and 2 were unfilled. With 30
     lunch hours each, at which there was no interview, 22 were. There, a `POST /plan?interview=` for
     each filled those 20.
2. **Someone who is back may be offered another seat in place of their old one.** NOTES.md says that
   they're offered their old seat "before any other", unless it has a firm chain. Dee (coding and
   design, limit 1) holds i1 (coding), and is then absent all week, so it's offered to Bo, who doesn't
   answer. Book i2 (design, empty) for the next day, and remove her absence. She's offered i2, and Bo
   keeps the offer of i1. That fills both seats, and the tests allow it. Is it the rule that
   should change?
3. **Dismissed people count toward the 1,000 interviewers for ever.** Add 1,000 and dismiss 900.
   `PUT /interviewers/newbie` still gets 409, "The service holds at most 1,000 interviewers", and no
   route makes room. Should those who have left count?
4. **An absence that's over can't be found, so a mistyped one can't be removed.** Upload one for Bo
   from 2026-01-12 to 14, meaning 2027. It gets 200, but neither the reply nor `GET /absences` has its
   id. Booking an interview that he really held on those days then gets 409 `absent`, so it can't
   count toward candidates already met. Should `GET /absences` take `since`, as interviews do?
