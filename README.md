# Interview Panel Bulk Swaps

An HTTP service that restaffs booked interviews when interviewers drop out. SPEC.md describes it.
