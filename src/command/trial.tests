// The trial date in the report.
import server/scenarios
import /src/main { expect_report, run_without_copy, started_on, with_docket }

with scenarios

test "a trial after the deadline is in time if every day since is excluded" {
  docket = """
    2024-03-04 indictment
    2024-03-04 first appearance
    2024-03-07 continuance from 2024-03-08 through 2024-03-12 with findings: counsel is ill
    2024-03-07 trial set for 2024-03-12

    """

  report = """
    Final deadline on this docket: Thursday, March 7, 2024
    The clock started on 2024-03-04. To the deadline: 3 days counted, 0 excluded.
    As of 2024-03-07: 3 days counted, 0 left.
    Trial is set for 2024-03-12, with 3 days counted: in time, 0 to spare.

    Warnings
      Line 3: this period begins after the deadline, and doesn't move it.

    Excludable periods
      2024-03-08 to 2024-03-12  line 3, continuance of 2024-03-07: counsel is ill

    Merged, so that no day is excluded twice
      2024-03-08 to 2024-03-12  5 days excluded

    Ledger
      2024-03-05 Tue  day 1
      2024-03-06 Wed  day 2
      2024-03-07 Thu  day 3  <- as of this day  <- deadline
      2024-03-08 Fri  excluded: continuance of 2024-03-07
      2024-03-09 Sat  excluded: continuance of 2024-03-07
      2024-03-10 Sun  excluded: continuance of 2024-03-07
      2024-03-11 Mon  excluded: continuance of 2024-03-07
      2024-03-12 Tue  excluded: continuance of 2024-03-07  <- trial

    """

  expect_report(docket, "--as-of 2024-03-07 --limit 3", report)
}

test "a late trial whose date has passed is counted, marked and pointed out" {
  docket = """
    2024-03-04 indictment
    2024-03-04 first appearance
    2024-03-06 trial set for 2024-03-13: 9:30, courtroom 4
    2024-03-04 trial set for 2024-03-06
    2024-03-09 continuance through 2024-03-11 with findings: witness is away

    """

  report = """
    Final deadline on this docket: Thursday, March 7, 2024
    The clock started on 2024-03-04. To the deadline: 3 days counted, 0 excluded.
    As of 2024-03-14: the limit was reached 7 days ago.
    Trial is set for 2024-03-13, with 6 days counted: LATE by 3.

    Warnings
      Line 5: this period begins after the deadline, and doesn't move it.
      Line 3: this trial date has passed. If trial didn't begin then, enter the new date.

    Excludable periods
      2024-03-09 to 2024-03-11  line 5, continuance of 2024-03-09: witness is away

    Merged, so that no day is excluded twice
      2024-03-09 to 2024-03-11  3 days excluded

    Ledger
      2024-03-05 Tue  day 1
      2024-03-06 Wed  day 2
      2024-03-07 Thu  day 3  <- deadline
      2024-03-08 Fri  day 4
      2024-03-09 Sat  excluded: continuance of 2024-03-09
      2024-03-10 Sun  excluded: continuance of 2024-03-09
      2024-03-11 Mon  excluded: continuance of 2024-03-09
      2024-03-12 Tue  day 5
      2024-03-13 Wed  day 6  <- trial

    """

  expect_report(docket, "--as-of 2024-03-14 --limit 3", report)
}

test "a trial on the day that the clock starts has no days counted, and no row" {
  docket = """
    2024-03-01 first appearance
    2024-03-01 trial set for 2024-03-04
    2024-03-04 indictment

    """

  report = """
    Final deadline on this docket: Thursday, March 7, 2024
    The clock started on 2024-03-04. To the deadline: 3 days counted, 0 excluded.
    As of 2024-03-04: 0 days counted, 3 left.
    Trial is set for 2024-03-04, with 0 days counted: in time, 3 to spare.

    Ledger
      2024-03-05 Tue  day 1
      2024-03-06 Wed  day 2
      2024-03-07 Thu  day 3  <- deadline

    """

  expect_report(docket, "--as-of 2024-03-04 --limit 3", report)
}

test "the numbers in the trial's line take commas" {
  with_docket(started_on("2026-03-09", ["2026-03-09 trial set for 2032-03-09"]), () => {
    expect run_without_copy("docket --as-of 2026-03-09").stdout.lines()[3]
      == "Trial is set for 2032-03-09, with 2,192 days counted: LATE by 2,122."
    expect run_without_copy("docket --as-of 2026-03-09 --limit 4000").stdout.lines()[3]
      == "Trial is set for 2032-03-09, with 2,192 days counted: in time, 1,808 to spare."
  })
}
