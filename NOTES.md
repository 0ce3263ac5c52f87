# Notes

## Open questions
SPEC.md is silent on these. Each says what the service does until the owner decides otherwise.

- **What does a weekly limit count?** Interviews, and not hours. A week runs from Monday to Sunday
  in one time zone for the whole service, and an interview counts in the week that it starts.
- **Does "the same candidate twice" last for ever?** Yes. It covers all of a candidate's interviews
  that the service holds, including those that are over.
- **When does someone who is absent lose their seat?** As soon as the absence is uploaded. The seat
  stays empty until a chain fills it, and no longer counts toward their limit.
- **May a chain free someone from two seats at once?** No. Each move takes one seat and gives up at
  most one, so a seat that could only be filled that way is listed as unfilled.

## Rules that must always hold
1. A candidate's interview time never changes.
2. Nobody is booked in two places at once.
3. Nobody is put over their weekly limit.
4. Nobody is assigned to the same candidate twice.
5. A chain is committed whole or not at all, and never empties a seat that was properly filled.
6. A chain moves people only after each has confirmed their own move, and a lead has committed it.
7. Nobody is given a seat that they aren't qualified for, or are absent for.
