# Reviews

## 2027-01-08, of 557cf68
**No bug found.** Two gaps that the documents already name are for the owner to decide, below.

Tried on the built program:
- About 700,000 random writes on small schedules, with some 1,000 kills and restarts, against a model
  that was written for this review. It checked the panels, the options, the reasons, corrections,
  pins, old seats, that any subset of the chains keeps the rules, and that no chain of up to four
  moves was missed that fits beside the others.
- 300 races of two commits with a correction, a decline or a booking.
- The routes as a stranger, an interviewer and a coordinator, inviting a name that's taken, repeated
  idempotency keys, and a second server on the same data.
- Dates in the years 0, 1969 and 9999, a week's edges as the clocks change, a restart in another zone,
  odd names, paging, and a confirmed, pinned chain that reaches its deadline.
- Up to 1,000 interviewers and 10,000 seats in many shapes, including 10,000 offers to one person and
  chains of 1,000 moves. No write that was timed took over 0.3 s, except among long absences. Booking
  10,000 seats took 0.5 s where each person had 100 of those, and got the 422 that README.md warns of
  where each had 500.

Not tried: a clock that's set back, damaged files, and data from earlier builds.

### For the owner to decide
1. **A refused correction lets someone meet a candidate twice.** This follows from the first open
   question in NOTES.md. Ann and Bo held i1 in the past, booked as `kmi`, and Bo held i2 the next day,
   with `kim`. Correcting i1 to `kim` gets 409 `same_candidate`, because of Bo. Now book i3 for `kim`,
   in the future, with an empty seat. It's offered to Ann, who has met Kim, and the commit gets 200.
   Should a clash between interviews that are over stop a correction?
2. **A seat can stay unfilled though it's easy to fill,** even after `POST /plan?interview=`.
   README.md doesn't promise to fill the most seats. In both cases here, asking for the right person
   by name fills every seat. Is that enough?
   - *Two unconfirmed offers are in the way.* Ann has coding and design, Bo and Cy coding, and Dee
     design, all with a limit of 5. On one day, Cy holds i1 (coding, 10 to 11) and i2 (coding, 11 to
     12), Dee holds i3 (design, 10 to 12), and Bo holds i4 (coding, 14 to 15), each with its own
     candidate. Upload absences for Cy and Dee. Ann is offered i1 and i2, and i3 gets `no_chain`. But
     Bo is free to take i1 and i2, and Ann to take i3.
   - *A chain of two moves is missed in a large, full team.* Give p000 to p249 coding, a limit of 10,
     and 10 seats each in one week. Zed has coding and design, a limit of 1, and a design seat that
     week. Zoe has design, and is free. Book an empty coding seat that week, at another time. Zed
     could take it, and Zoe take his, but it gets `search_cut_short` at each of three tries. With 200
     in the team, that chain is found.
