// The report's counts without disputed periods.
import server/scenarios
import /src/main { expect_report, run_without_copy, started_on, with_docket }

with scenarios

test "two disputed periods that overlap are counted without each, and without both" {
  docket = """
    2024-03-04 indictment
    2024-03-04 first appearance
    2024-03-05 disputed continuance through 2024-03-07 with findings: crowded calendar
    2024-03-06 disputed motion filed: detain
    2024-03-09 motion decided: detain
    2024-03-09 trial set for 2024-03-12

    """

  report = """
    Final deadline on this docket: Wednesday, March 13, 2024
    The clock started on 2024-03-04. To the deadline: 4 days counted, 5 excluded.
    As of 2024-03-12: 3 days counted, 1 left.
    Trial is set for 2024-03-12, with 3 days counted: in time, 1 to spare.

    If disputed periods fall
      Line 3: deadline 2024-03-12, trial in time, 0 to spare.
      Line 4: deadline 2024-03-11, trial LATE by 1.
      All: deadline 2024-03-08, trial LATE by 4.

    Excludable periods
      2024-03-05 to 2024-03-07  line 3, continuance of 2024-03-05 (disputed): crowded calendar
      2024-03-06 to 2024-03-09  line 4, motion "detain" (disputed)

    Merged, so that no day is excluded twice
      2024-03-05 to 2024-03-09  5 days excluded

    Ledger
      2024-03-05 Tue  excluded: continuance of 2024-03-05 (disputed)
      2024-03-06 Wed  excluded: continuance of 2024-03-05 (disputed); motion "detain" (disputed)
      2024-03-07 Thu  excluded: continuance of 2024-03-05 (disputed); motion "detain" (disputed)
      2024-03-08 Fri  excluded: motion "detain" (disputed)
      2024-03-09 Sat  excluded: motion "detain" (disputed)
      2024-03-10 Sun  day 1
      2024-03-11 Mon  day 2
      2024-03-12 Tue  day 3  <- as of this day  <- trial
      2024-03-13 Wed  day 4  <- deadline

    """

  expect_report(docket, "--as-of 2024-03-12 --limit 4", report)
}

test "an objection can be worth nothing, and with no trial date its line stops at the deadline" {
  docket = """
    2024-03-04 indictment
    2024-03-04 first appearance
    2024-03-05 competency exam ordered
    2024-03-06 disputed codefendant delay began: Roe
    2024-03-07 codefendant delay ended: Roe

    """

  report = """
    PROVISIONAL deadline: Monday, March 11, 2024
    The clock started on 2024-03-04. To the deadline: 3 days counted, 4 excluded.
    As of 2024-03-08: 0 days counted, 3 left.

    Warnings
      Line 3: competency exam is undecided, so its period is still open. It's excluded through 2024-03-08 for now.

    If disputed periods fall
      Line 4: deadline 2024-03-11 (provisional).

    Excludable periods
      2024-03-05 to 2024-03-08  line 3, competency exam (open)
      2024-03-06 to 2024-03-07  line 4, codefendant delay "Roe" (disputed)

    Merged, so that no day is excluded twice
      2024-03-05 to 2024-03-08  4 days excluded

    Ledger
      2024-03-05 Tue  excluded: competency exam (open)
      2024-03-06 Wed  excluded: competency exam (open); codefendant delay "Roe" (disputed)
      2024-03-07 Thu  excluded: competency exam (open); codefendant delay "Roe" (disputed)
      2024-03-08 Fri  excluded: competency exam (open)  <- as of this day
      2024-03-09 Sat  day 1
      2024-03-10 Sun  day 2
      2024-03-11 Mon  day 3  <- PROVISIONAL deadline

    """

  expect_report(docket, "--as-of 2024-03-08 --limit 3", report)
}

test "every count is provisional, even if the only open period is the disputed one" {
  docket = """
    2024-03-04 indictment
    2024-03-04 first appearance
    2024-03-04 trial set for 2024-03-29
    2024-03-06 trial set for 2024-03-11
    2024-03-06 disputed motion filed: sever

    """

  report = """
    PROVISIONAL deadline: Monday, March 11, 2024
    The clock started on 2024-03-04. To the deadline: 4 days counted, 3 excluded.
    As of 2024-03-08: 1 day counted, 3 left.
    Trial is set for 2024-03-11, with 4 days counted: in time, 0 to spare (provisional).

    Warnings
      Line 5: motion "sever" is undecided, so its period is still open. It's excluded through 2024-03-08 for now.

    If disputed periods fall
      Line 5: deadline 2024-03-08, trial LATE by 3 (provisional).

    Excludable periods
      2024-03-06 to 2024-03-08  line 5, motion "sever" (open) (disputed)

    Merged, so that no day is excluded twice
      2024-03-06 to 2024-03-08  3 days excluded

    Ledger
      2024-03-05 Tue  day 1
      2024-03-06 Wed  excluded: motion "sever" (open) (disputed)
      2024-03-07 Thu  excluded: motion "sever" (open) (disputed)
      2024-03-08 Fri  excluded: motion "sever" (open) (disputed)  <- as of this day
      2024-03-09 Sat  day 2
      2024-03-10 Sun  day 3
      2024-03-11 Mon  day 4  <- trial  <- PROVISIONAL deadline

    """

  expect_report(docket, "--as-of 2024-03-08 --limit 4", report)
}

test "under \"If disputed periods fall\", days take commas and a line's number doesn't" {
  order = "2026-03-10 disputed continuance through 2032-03-09 with findings: crowded calendar"
  docket =
    started_on("2026-03-09", ["2026-03-09 trial set for 2032-03-09", "\n".repeat(999) + order])
  with_docket(docket, () => {
    expect run_without_copy("docket").stdout
      .contains("\n  Line 1003: deadline 2026-05-18, trial LATE by 2,122.\n")
  })
}
