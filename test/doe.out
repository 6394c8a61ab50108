PROVISIONAL deadline: Wednesday, September 23, 2026
The clock started on 2026-03-09. To the deadline: 70 days counted, 128 excluded.
As of 2026-09-01: 48 days counted, 22 left.

Warnings
  Line 13: motion "dismiss count 2" is undecided, so its period is still open. It's excluded through 2026-09-01 for now.
  Line 4: motion "suppress" excludes nothing after 2026-05-10, its 30th day under advisement.
  Line 12: this continuance has no findings, so it excludes nothing.

Excludable periods
  2026-03-09 to 2026-03-09  line 3, arraignment
  2026-03-20 to 2026-05-10  line 4, motion "suppress"
  2026-05-01 to 2026-06-01  line 7, continuance of 2026-05-01: new counsel needs time to prepare
  2026-06-10 to 2026-07-15  line 8, competency exam
  2026-07-06 to 2026-07-24  line 10, codefendant delay "Roe in hospital"
  2026-08-24 to 2026-09-01  line 13, motion "dismiss count 2" (open)

Merged, so that no day is excluded twice
  2026-03-09 to 2026-03-09  0 days excluded
  2026-03-20 to 2026-06-01  74 days excluded
  2026-06-10 to 2026-07-24  45 days excluded
  2026-08-24 to 2026-09-01  9 days excluded
