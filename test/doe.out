PROVISIONAL deadline: Wednesday, September 23, 2026
The clock started on 2026-03-09. To the deadline: 70 days counted, 128 excluded.
As of 2026-09-01: 48 days counted, 22 left.

Warnings
  Line 13: motion "dismiss count 2" is undecided, so its period is still open. It's excluded through 2026-09-01 for now.
  Line 4: motion "suppress" excludes nothing after 2026-05-10, its 30th day under advisement.
  Line 12: this continuance has no findings, so it excludes nothing.

Excludable periods
  2026-03-09 to 2026-03-09  line 3, arraignment
  2026-03-20 to 2026-05-10  line 4, motion "suppress"
  2026-05-01 to 2026-06-01  line 7, continuance of 2026-05-01: new counsel needs time to prepare
  2026-06-10 to 2026-07-15  line 8, competency exam
  2026-07-06 to 2026-07-24  line 10, codefendant delay "Roe in hospital"
  2026-08-24 to 2026-09-01  line 13, motion "dismiss count 2" (open)

Merged, so that no day is excluded twice
  2026-03-09 to 2026-03-09  0 days excluded
  2026-03-20 to 2026-06-01  74 days excluded
  2026-06-10 to 2026-07-24  45 days excluded
  2026-08-24 to 2026-09-01  9 days excluded

Ledger
  2026-03-10 Tue  day 1
  2026-03-11 Wed  day 2
  2026-03-12 Thu  day 3
  2026-03-13 Fri  day 4
  2026-03-14 Sat  day 5
  2026-03-15 Sun  day 6
  2026-03-16 Mon  day 7
  2026-03-17 Tue  day 8
  2026-03-18 Wed  day 9
  2026-03-19 Thu  day 10
  2026-03-20 Fri  excluded: motion "suppress"
  2026-03-21 Sat  excluded: motion "suppress"
  2026-03-22 Sun  excluded: motion "suppress"
  2026-03-23 Mon  excluded: motion "suppress"
  2026-03-24 Tue  excluded: motion "suppress"
  2026-03-25 Wed  excluded: motion "suppress"
  2026-03-26 Thu  excluded: motion "suppress"
  2026-03-27 Fri  excluded: motion "suppress"
  2026-03-28 Sat  excluded: motion "suppress"
  2026-03-29 Sun  excluded: motion "suppress"
  2026-03-30 Mon  excluded: motion "suppress"
  2026-03-31 Tue  excluded: motion "suppress"
  2026-04-01 Wed  excluded: motion "suppress"
  2026-04-02 Thu  excluded: motion "suppress"
  2026-04-03 Fri  excluded: motion "suppress"
  2026-04-04 Sat  excluded: motion "suppress"
  2026-04-05 Sun  excluded: motion "suppress"
  2026-04-06 Mon  excluded: motion "suppress"
  2026-04-07 Tue  excluded: motion "suppress"
  2026-04-08 Wed  excluded: motion "suppress"
  2026-04-09 Thu  excluded: motion "suppress"
  2026-04-10 Fri  excluded: motion "suppress"
  2026-04-11 Sat  excluded: motion "suppress"
  2026-04-12 Sun  excluded: motion "suppress"
  2026-04-13 Mon  excluded: motion "suppress"
  2026-04-14 Tue  excluded: motion "suppress"
  2026-04-15 Wed  excluded: motion "suppress"
  2026-04-16 Thu  excluded: motion "suppress"
  2026-04-17 Fri  excluded: motion "suppress"
  2026-04-18 Sat  excluded: motion "suppress"
  2026-04-19 Sun  excluded: motion "suppress"
  2026-04-20 Mon  excluded: motion "suppress"
  2026-04-21 Tue  excluded: motion "suppress"
  2026-04-22 Wed  excluded: motion "suppress"
  2026-04-23 Thu  excluded: motion "suppress"
  2026-04-24 Fri  excluded: motion "suppress"
  2026-04-25 Sat  excluded: motion "suppress"
  2026-04-26 Sun  excluded: motion "suppress"
  2026-04-27 Mon  excluded: motion "suppress"
  2026-04-28 Tue  excluded: motion "suppress"
  2026-04-29 Wed  excluded: motion "suppress"
  2026-04-30 Thu  excluded: motion "suppress"
  2026-05-01 Fri  excluded: motion "suppress"; continuance of 2026-05-01
  2026-05-02 Sat  excluded: motion "suppress"; continuance of 2026-05-01
  2026-05-03 Sun  excluded: motion "suppress"; continuance of 2026-05-01
  2026-05-04 Mon  excluded: motion "suppress"; continuance of 2026-05-01
  2026-05-05 Tue  excluded: motion "suppress"; continuance of 2026-05-01
  2026-05-06 Wed  excluded: motion "suppress"; continuance of 2026-05-01
  2026-05-07 Thu  excluded: motion "suppress"; continuance of 2026-05-01
  2026-05-08 Fri  excluded: motion "suppress"; continuance of 2026-05-01
  2026-05-09 Sat  excluded: motion "suppress"; continuance of 2026-05-01
  2026-05-10 Sun  excluded: motion "suppress"; continuance of 2026-05-01
  2026-05-11 Mon  excluded: continuance of 2026-05-01
  2026-05-12 Tue  excluded: continuance of 2026-05-01
  2026-05-13 Wed  excluded: continuance of 2026-05-01
  2026-05-14 Thu  excluded: continuance of 2026-05-01
  2026-05-15 Fri  excluded: continuance of 2026-05-01
  2026-05-16 Sat  excluded: continuance of 2026-05-01
  2026-05-17 Sun  excluded: continuance of 2026-05-01
  2026-05-18 Mon  excluded: continuance of 2026-05-01
  2026-05-19 Tue  excluded: continuance of 2026-05-01
  2026-05-20 Wed  excluded: continuance of 2026-05-01
  2026-05-21 Thu  excluded: continuance of 2026-05-01
  2026-05-22 Fri  excluded: continuance of 2026-05-01
  2026-05-23 Sat  excluded: continuance of 2026-05-01
  2026-05-24 Sun  excluded: continuance of 2026-05-01
  2026-05-25 Mon  excluded: continuance of 2026-05-01
  2026-05-26 Tue  excluded: continuance of 2026-05-01
  2026-05-27 Wed  excluded: continuance of 2026-05-01
  2026-05-28 Thu  excluded: continuance of 2026-05-01
  2026-05-29 Fri  excluded: continuance of 2026-05-01
  2026-05-30 Sat  excluded: continuance of 2026-05-01
  2026-05-31 Sun  excluded: continuance of 2026-05-01
  2026-06-01 Mon  excluded: continuance of 2026-05-01
  2026-06-02 Tue  day 11
  2026-06-03 Wed  day 12
  2026-06-04 Thu  day 13
  2026-06-05 Fri  day 14
  2026-06-06 Sat  day 15
  2026-06-07 Sun  day 16
  2026-06-08 Mon  day 17
  2026-06-09 Tue  day 18
  2026-06-10 Wed  excluded: competency exam
  2026-06-11 Thu  excluded: competency exam
  2026-06-12 Fri  excluded: competency exam
  2026-06-13 Sat  excluded: competency exam
  2026-06-14 Sun  excluded: competency exam
  2026-06-15 Mon  excluded: competency exam
  2026-06-16 Tue  excluded: competency exam
  2026-06-17 Wed  excluded: competency exam
  2026-06-18 Thu  excluded: competency exam
  2026-06-19 Fri  excluded: competency exam
  2026-06-20 Sat  excluded: competency exam
  2026-06-21 Sun  excluded: competency exam
  2026-06-22 Mon  excluded: competency exam
  2026-06-23 Tue  excluded: competency exam
  2026-06-24 Wed  excluded: competency exam
  2026-06-25 Thu  excluded: competency exam
  2026-06-26 Fri  excluded: competency exam
  2026-06-27 Sat  excluded: competency exam
  2026-06-28 Sun  excluded: competency exam
  2026-06-29 Mon  excluded: competency exam
  2026-06-30 Tue  excluded: competency exam
  2026-07-01 Wed  excluded: competency exam
  2026-07-02 Thu  excluded: competency exam
  2026-07-03 Fri  excluded: competency exam
  2026-07-04 Sat  excluded: competency exam
  2026-07-05 Sun  excluded: competency exam
  2026-07-06 Mon  excluded: competency exam; codefendant delay "Roe in hospital"
  2026-07-07 Tue  excluded: competency exam; codefendant delay "Roe in hospital"
  2026-07-08 Wed  excluded: competency exam; codefendant delay "Roe in hospital"
  2026-07-09 Thu  excluded: competency exam; codefendant delay "Roe in hospital"
  2026-07-10 Fri  excluded: competency exam; codefendant delay "Roe in hospital"
  2026-07-11 Sat  excluded: competency exam; codefendant delay "Roe in hospital"
  2026-07-12 Sun  excluded: competency exam; codefendant delay "Roe in hospital"
  2026-07-13 Mon  excluded: competency exam; codefendant delay "Roe in hospital"
  2026-07-14 Tue  excluded: competency exam; codefendant delay "Roe in hospital"
  2026-07-15 Wed  excluded: competency exam; codefendant delay "Roe in hospital"
  2026-07-16 Thu  excluded: codefendant delay "Roe in hospital"
  2026-07-17 Fri  excluded: codefendant delay "Roe in hospital"
  2026-07-18 Sat  excluded: codefendant delay "Roe in hospital"
  2026-07-19 Sun  excluded: codefendant delay "Roe in hospital"
  2026-07-20 Mon  excluded: codefendant delay "Roe in hospital"
  2026-07-21 Tue  excluded: codefendant delay "Roe in hospital"
  2026-07-22 Wed  excluded: codefendant delay "Roe in hospital"
  2026-07-23 Thu  excluded: codefendant delay "Roe in hospital"
  2026-07-24 Fri  excluded: codefendant delay "Roe in hospital"
  2026-07-25 Sat  day 19
  2026-07-26 Sun  day 20
  2026-07-27 Mon  day 21
  2026-07-28 Tue  day 22
  2026-07-29 Wed  day 23
  2026-07-30 Thu  day 24
  2026-07-31 Fri  day 25
  2026-08-01 Sat  day 26
  2026-08-02 Sun  day 27
  2026-08-03 Mon  day 28
  2026-08-04 Tue  day 29
  2026-08-05 Wed  day 30
  2026-08-06 Thu  day 31
  2026-08-07 Fri  day 32
  2026-08-08 Sat  day 33
  2026-08-09 Sun  day 34
  2026-08-10 Mon  day 35
  2026-08-11 Tue  day 36
  2026-08-12 Wed  day 37
  2026-08-13 Thu  day 38
  2026-08-14 Fri  day 39
  2026-08-15 Sat  day 40
  2026-08-16 Sun  day 41
  2026-08-17 Mon  day 42
  2026-08-18 Tue  day 43
  2026-08-19 Wed  day 44
  2026-08-20 Thu  day 45
  2026-08-21 Fri  day 46
  2026-08-22 Sat  day 47
  2026-08-23 Sun  day 48
  2026-08-24 Mon  excluded: motion "dismiss count 2" (open)
  2026-08-25 Tue  excluded: motion "dismiss count 2" (open)
  2026-08-26 Wed  excluded: motion "dismiss count 2" (open)
  2026-08-27 Thu  excluded: motion "dismiss count 2" (open)
  2026-08-28 Fri  excluded: motion "dismiss count 2" (open)
  2026-08-29 Sat  excluded: motion "dismiss count 2" (open)
  2026-08-30 Sun  excluded: motion "dismiss count 2" (open)
  2026-08-31 Mon  excluded: motion "dismiss count 2" (open)
  2026-09-01 Tue  excluded: motion "dismiss count 2" (open)  <- as of this day
  2026-09-02 Wed  day 49
  2026-09-03 Thu  day 50
  2026-09-04 Fri  day 51
  2026-09-05 Sat  day 52
  2026-09-06 Sun  day 53
  2026-09-07 Mon  day 54
  2026-09-08 Tue  day 55
  2026-09-09 Wed  day 56
  2026-09-10 Thu  day 57
  2026-09-11 Fri  day 58
  2026-09-12 Sat  day 59
  2026-09-13 Sun  day 60
  2026-09-14 Mon  day 61
  2026-09-15 Tue  day 62
  2026-09-16 Wed  day 63
  2026-09-17 Thu  day 64
  2026-09-18 Fri  day 65
  2026-09-19 Sat  day 66
  2026-09-20 Sun  day 67
  2026-09-21 Mon  day 68
  2026-09-22 Tue  day 69
  2026-09-23 Wed  day 70  <- PROVISIONAL deadline
