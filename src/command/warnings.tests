// The warnings in the report, in the order that it gives them. today.tests has the lines that are
// still to come, and trial.tests the trial date that has passed.
import server/scenarios { write_file }
import /src/cases { Case, date }
import /src/main { expect_report, run_without_copy, set_clock, warnings_in, with_docket }

with scenarios

test "a period of 366 days gets a warning, one of 365 doesn't, and the deadline is final" {
  docket = """
    2024-03-04 indictment
    2024-03-04 first appearance
    2023-03-08 codefendant delay began: Roe
    2024-03-06 codefendant delay ended: Roe
    2024-03-06 competency decided
    2023-03-07 competency exam ordered

    """

  report = """
    Final deadline on this docket: Friday, March 8, 2024
    The clock started on 2024-03-04. To the deadline: 2 days counted, 2 excluded.
    As of 2024-03-06: 0 days counted, 2 left.

    Warnings
      Line 6: this period is 366 days long. Check its dates.
      Line 3: 2023-03-08 is before your client's first appearance. Check its year, or enter the earlier appearance.
      Line 6: 2023-03-07 is before your client's first appearance. Check its year, or enter the earlier appearance.

    Excludable periods
      2023-03-07 to 2024-03-06  line 6, competency exam
      2023-03-08 to 2024-03-06  line 3, codefendant delay "Roe"

    Merged, so that no day is excluded twice
      2023-03-07 to 2024-03-06  2 days excluded

    Ledger
      2024-03-05 Tue  excluded: codefendant delay "Roe"; competency exam
      2024-03-06 Wed  excluded: codefendant delay "Roe"; competency exam  <- as of this day
      2024-03-07 Thu  day 1
      2024-03-08 Fri  day 2  <- deadline

    """

  expect_report(docket, "--as-of 2024-03-06 --limit 2", report)
}

test "open periods, and those after the deadline, can be too long as well" {
  docket = """
    2024-03-04 indictment
    2024-03-04 first appearance
    2021-03-05 competency exam ordered
    2024-03-06 continuance from 2025-01-01 through 2026-06-30 with findings: complex case

    """

  report = """
    PROVISIONAL deadline: Friday, March 8, 2024
    The clock started on 2024-03-04. To the deadline: 2 days counted, 2 excluded.
    As of 2024-03-06: 0 days counted, 2 left.

    Warnings
      Line 3: this period is 1,098 days long. Check its dates.
      Line 4: this period is 546 days long. Check its dates.
      Line 3: 2021-03-05 is before your client's first appearance. Check its year, or enter the earlier appearance.
      Line 3: competency exam is undecided, so its period is still open. It's excluded through 2024-03-06 for now.
      Line 4: this period begins after the deadline, and doesn't move it.

    Excludable periods
      2021-03-05 to 2024-03-06  line 3, competency exam (open)
      2025-01-01 to 2026-06-30  line 4, continuance of 2024-03-06: complex case

    Merged, so that no day is excluded twice
      2021-03-05 to 2024-03-06  2 days excluded
      2025-01-01 to 2026-06-30  0 days excluded

    Ledger
      2024-03-05 Tue  excluded: competency exam (open)
      2024-03-06 Wed  excluded: competency exam (open)  <- as of this day
      2024-03-07 Thu  day 1
      2024-03-08 Fri  day 2  <- PROVISIONAL deadline

    """

  expect_report(docket, "--as-of 2024-03-06 --limit 2", report)
}

fn before_appearance(line: Int, day: Str) -> Text {
  "Line {line}: {day} is before your client's first appearance. Check its year, or enter the earlier appearance."
}

test "a trial order with last year's date is pointed out" {
  docket = """
    2026-12-01 indictment
    2026-12-01 first appearance
    2026-12-02 trial set for 2027-02-01
    2026-01-05 trial set for 2027-03-15
    """

  with_docket(docket, () => {
    report = run_without_copy("docket").stdout
    expect report.lines()[3].ends_with("in time, 8 to spare.")
    expect warnings_in(report) == [before_appearance(4, "2026-01-05")]
  })
}

test "a line between the appearance and a later indictment gets no warning, and last year's does" {
  docket = """
    2023-12-28 indictment
    2023-12-26 first appearance
    2023-12-29 trial set for 2024-01-03
    2023-01-02 trial set for 2024-01-12
    2023-12-26 motion filed: detain
    2023-12-27 motion decided: detain

    """

  report = """
    Final deadline on this docket: Thursday, January 4, 2024
    The clock started on 2023-12-28. To the deadline: 7 days counted, 0 excluded.
    As of 2024-01-02: 5 days counted, 2 left.
    Trial is set for 2024-01-03, with 6 days counted: in time, 1 to spare.

    Warnings
      Line 4: 2023-01-02 is before your client's first appearance. Check its year, or enter the earlier appearance.

    Excludable periods
      2023-12-26 to 2023-12-27  line 5, motion "detain"

    Merged, so that no day is excluded twice
      2023-12-26 to 2023-12-27  0 days excluded

    Ledger
      2023-12-29 Fri  day 1
      2023-12-30 Sat  day 2
      2023-12-31 Sun  day 3
      2024-01-01 Mon  day 4
      2024-01-02 Tue  day 5  <- as of this day
      2024-01-03 Wed  day 6  <- trial
      2024-01-04 Thu  day 7  <- deadline

    """

  expect_report(docket, "--as-of 2024-01-02 --limit 7", report)
}

test "a motion before the arraignment shows that the first appearance was left out" {
  docket = """
    2026-03-02 indictment
    2026-03-04 motion filed: bail
    2026-03-05 motion decided: bail
    2026-04-20 arraignment

    """

  with_docket(docket, () => {
    report = run_without_copy("docket").stdout
    expect report.starts_with("Final deadline on this docket: Monday, June 29, 2026\n")
    expect warnings_in(report)
      == [before_appearance(2, "2026-03-04"), before_appearance(3, "2026-03-05")]

    write_file("docket", docket + "2026-03-02 first appearance")
    mended = run_without_copy("docket").stdout
    expect mended.starts_with("Final deadline on this docket: Thursday, May 14, 2026\n")
    expect warnings_in(mended) == []
  })
}

test "each line of a motion before a lone arraignment gets a warning, and the indictment doesn't" {
  docket = """
    2024-03-01 indictment
    2024-03-04 motion filed: bail
    2024-03-05 motion decided: bail
    2024-03-11 arraignment

    """

  report = """
    Final deadline on this docket: Thursday, March 14, 2024
    The clock started on 2024-03-11. To the deadline: 3 days counted, 0 excluded.
    As of 2024-03-12: 1 day counted, 2 left.

    Warnings
      Line 2: 2024-03-04 is before your client's first appearance. Check its year, or enter the earlier appearance.
      Line 3: 2024-03-05 is before your client's first appearance. Check its year, or enter the earlier appearance.

    Excludable periods
      2024-03-04 to 2024-03-05  line 2, motion "bail"
      2024-03-11 to 2024-03-11  line 4, arraignment

    Merged, so that no day is excluded twice
      2024-03-04 to 2024-03-05  0 days excluded
      2024-03-11 to 2024-03-11  0 days excluded

    Ledger
      2024-03-12 Tue  day 1  <- as of this day
      2024-03-13 Wed  day 2
      2024-03-14 Thu  day 3  <- deadline

    """

  expect_report(docket, "--as-of 2024-03-12 --limit 3", report)
}

type Appearances = both | only_the_first | only_the_arraignment

test "just the lines before the earliest appearance are pointed out, apart from the indictment" (
  case: Case,
  is_reversed: Bool,
  entered: Appearances,
) {
  (left_out, appeared) = match entered {
    :both => ("", min(case.appeared, case.arraigned))
    :only_the_first => ("arraignment", case.appeared)
    :only_the_arraignment => ("first appearance", case.arraigned)
  }

  var events = case.events().filter(event => event.1 != left_out)
  if is_reversed { events.reverse() }

  var expected = List<Text>()
  for at, (day, event) in events {
    if day < appeared and event != "indictment" {
      expected.push(before_appearance(at + 1, "{date(day)}"))
    }
  }

  with_docket(events.map(((day, event)) => "{date(day)} {event}\n").join(""), () => {
    set_clock("{date(case.latest())}T12:00:00Z")
    report = run_without_copy("docket").stdout
    expect warnings_in(report).first_items(expected.size) == expected
    expect report.count("before your client's") == expected.size
    expect report.starts_with("Final") == not case.items.any(item => item.is_open())
  })
}

test "a shortened continuance gets a warning, a partial overlap doesn't, and both are excluded" {
  docket = """
    2024-03-04 indictment
    2024-03-04 first appearance
    2024-03-05 continuance through 2024-03-10 with findings: complex case
    2024-03-06 continuance through 2024-03-07 with findings: shortened
    2024-03-09 continuance through 2024-03-11 with findings: counsel is ill

    """

  report = """
    Final deadline on this docket: Thursday, March 14, 2024
    The clock started on 2024-03-04. To the deadline: 3 days counted, 7 excluded.
    As of 2024-03-11: 0 days counted, 3 left.

    Warnings
      Line 4: this continuance lies within that of line 3, which still stands. To shorten, undo or dispute that one, edit line 3.

    Excludable periods
      2024-03-05 to 2024-03-10  line 3, continuance of 2024-03-05: complex case
      2024-03-06 to 2024-03-07  line 4, continuance of 2024-03-06: shortened
      2024-03-09 to 2024-03-11  line 5, continuance of 2024-03-09: counsel is ill

    Merged, so that no day is excluded twice
      2024-03-05 to 2024-03-11  7 days excluded

    Ledger
      2024-03-05 Tue  excluded: continuance of 2024-03-05
      2024-03-06 Wed  excluded: continuance of 2024-03-05; continuance of 2024-03-06
      2024-03-07 Thu  excluded: continuance of 2024-03-05; continuance of 2024-03-06
      2024-03-08 Fri  excluded: continuance of 2024-03-05
      2024-03-09 Sat  excluded: continuance of 2024-03-05; continuance of 2024-03-09
      2024-03-10 Sun  excluded: continuance of 2024-03-05; continuance of 2024-03-09
      2024-03-11 Mon  excluded: continuance of 2024-03-09  <- as of this day
      2024-03-12 Tue  day 1
      2024-03-13 Wed  day 2
      2024-03-14 Thu  day 3  <- deadline

    """

  expect_report(docket, "--as-of 2024-03-11 --limit 3", report)
}

test "of continuances with the same days, all but the first with findings lie within it" {
  docket = """
    2024-03-04 indictment
    2024-03-04 first appearance
    2024-03-05 continuance through 2024-03-07 without findings
    2024-03-05 continuance through 2024-03-07 with findings: complex case
    2024-03-05 disputed continuance through 2024-03-07 with findings: complex case
    2024-03-08 continuance through 2024-03-12 without findings
    2024-03-08 continuance from 2024-03-09 through 2024-03-10 with findings: witness is away

    """

  report = """
    Final deadline on this docket: Tuesday, March 12, 2024
    The clock started on 2024-03-04. To the deadline: 3 days counted, 5 excluded.
    As of 2024-03-08: 1 day counted, 2 left.

    Warnings
      Line 3: this continuance lies within that of line 4, which still stands. To shorten, undo or dispute that one, edit line 4.
      Line 5: this continuance lies within that of line 4, which still stands. To shorten, undo or dispute that one, edit line 4.
      Line 3: this continuance has no findings, so it excludes nothing.
      Line 6: this continuance has no findings, so it excludes nothing.

    If disputed periods fall
      Line 5: deadline 2024-03-12.

    Excludable periods
      2024-03-05 to 2024-03-07  line 4, continuance of 2024-03-05: complex case
      2024-03-05 to 2024-03-07  line 5, continuance of 2024-03-05 (disputed): complex case
      2024-03-09 to 2024-03-10  line 7, continuance of 2024-03-08: witness is away

    Merged, so that no day is excluded twice
      2024-03-05 to 2024-03-07  3 days excluded
      2024-03-09 to 2024-03-10  2 days excluded

    Ledger
      2024-03-05 Tue  excluded: continuance of 2024-03-05; continuance of 2024-03-05 (disputed)
      2024-03-06 Wed  excluded: continuance of 2024-03-05; continuance of 2024-03-05 (disputed)
      2024-03-07 Thu  excluded: continuance of 2024-03-05; continuance of 2024-03-05 (disputed)
      2024-03-08 Fri  day 1  <- as of this day
      2024-03-09 Sat  excluded: continuance of 2024-03-08
      2024-03-10 Sun  excluded: continuance of 2024-03-08
      2024-03-11 Mon  day 2
      2024-03-12 Tue  day 3  <- deadline

    """

  expect_report(docket, "--as-of 2024-03-08 --limit 3", report)
}

test "a motion that's decided after 30 days under advisement is pointed out, and is closed" {
  docket = """
    2024-02-01 first appearance
    2024-02-02 motion filed: suppress
    2024-02-05 motion submitted: suppress
    2024-03-04 information
    2024-03-08 motion decided: suppress

    """

  report = """
    Final deadline on this docket: Monday, March 11, 2024
    The clock started on 2024-03-04. To the deadline: 5 days counted, 2 excluded.
    As of 2024-03-08: 2 days counted, 3 left.

    Warnings
      Line 2: motion "suppress" excludes nothing after 2024-03-06, its 30th day under advisement.

    Excludable periods
      2024-02-02 to 2024-03-06  line 2, motion "suppress"

    Merged, so that no day is excluded twice
      2024-02-02 to 2024-03-06  2 days excluded

    Ledger
      2024-03-05 Tue  excluded: motion "suppress"
      2024-03-06 Wed  excluded: motion "suppress"
      2024-03-07 Thu  day 1
      2024-03-08 Fri  day 2  <- as of this day
      2024-03-09 Sat  day 3
      2024-03-10 Sun  day 4
      2024-03-11 Mon  day 5  <- deadline

    """

  expect_report(docket, "--as-of 2024-03-08 --limit 5", report)
}

test "a line that's still to come is pointed out before a long period" {
  docket = """
    2024-03-04 indictment
    2024-03-04 first appearance
    2024-03-11 codefendant delay began: Roe
    2099-01-15 codefendant delay ended: Roe

    """

  report = """
    PROVISIONAL deadline: Thursday, March 7, 2024
    The clock started on 2024-03-04. To the deadline: 3 days counted, 0 excluded.
    As of 2099-01-15: the limit was reached 27,342 days ago.

    Warnings
      Line 4: 2099-01-15 is still to come, so the deadline is provisional.
      Line 3: this period is 27,339 days long. Check its dates.
      Line 3: this period begins after the deadline, and doesn't move it.

    Excludable periods
      2024-03-11 to 2099-01-15  line 3, codefendant delay "Roe"

    Merged, so that no day is excluded twice
      2024-03-11 to 2099-01-15  0 days excluded

    Ledger
      2024-03-05 Tue  day 1
      2024-03-06 Wed  day 2
      2024-03-07 Thu  day 3  <- PROVISIONAL deadline

    """

  expect_report(docket, "--as-of 2099-01-15 --limit 3", report)
}

test "long periods come first, then lines before the appearance, then continuances within another" {
  docket = """
    2024-03-04 indictment
    2024-03-04 first appearance
    2024-03-06 continuance through 2024-03-06 with findings: witness is away
    2023-03-05 continuance through 2024-03-07 with findings: complex case
    2024-03-08 motion filed: sever

    """

  report = """
    PROVISIONAL deadline: Monday, March 11, 2024
    The clock started on 2024-03-04. To the deadline: 3 days counted, 4 excluded.
    As of 2024-03-08: 0 days counted, 3 left.

    Warnings
      Line 4: this period is 369 days long. Check its dates.
      Line 4: 2023-03-05 is before your client's first appearance. Check its year, or enter the earlier appearance.
      Line 3: this continuance lies within that of line 4, which still stands. To shorten, undo or dispute that one, edit line 4.
      Line 5: motion "sever" is undecided, so its period is still open. It's excluded through 2024-03-08 for now.

    Excludable periods
      2023-03-05 to 2024-03-07  line 4, continuance of 2023-03-05: complex case
      2024-03-06 to 2024-03-06  line 3, continuance of 2024-03-06: witness is away
      2024-03-08 to 2024-03-08  line 5, motion "sever" (open)

    Merged, so that no day is excluded twice
      2023-03-05 to 2024-03-08  4 days excluded

    Ledger
      2024-03-05 Tue  excluded: continuance of 2023-03-05
      2024-03-06 Wed  excluded: continuance of 2024-03-06; continuance of 2023-03-05
      2024-03-07 Thu  excluded: continuance of 2023-03-05
      2024-03-08 Fri  excluded: motion "sever" (open)  <- as of this day
      2024-03-09 Sat  day 1
      2024-03-10 Sun  day 2
      2024-03-11 Mon  day 3  <- PROVISIONAL deadline

    """

  expect_report(docket, "--as-of 2024-03-08 --limit 3", report)
}

test "open periods come next, then the other periods, unused text, a weekend and a passed trial" {
  docket = """
    2024-03-04 indictment: two counts
    2024-03-05 continuance through 2024-03-06 without findings
    2024-02-01 first appearance: with counsel
    2024-03-11 codefendant delay began: Roe
    2024-02-02 motion filed: detain
    2024-03-06 motion decided: detain
    2024-03-05 trial set for 2024-03-08

    """

  report = """
    PROVISIONAL deadline: Saturday, March 9, 2024
    The clock started on 2024-03-04. To the deadline: 3 days counted, 2 excluded.
    As of 2024-03-12: the limit was reached 3 days ago.
    Trial is set for 2024-03-08, with 2 days counted: in time, 1 to spare (provisional).

    Warnings
      Line 4: codefendant delay "Roe" hasn't ended, so its period is still open. It's excluded through 2024-03-12 for now.
      Line 4: this period begins after the deadline, and doesn't move it.
      Line 5: motion "detain" has no "motion submitted" line. If it was under advisement for over 30 days, too much is excluded.
      Line 1: "two counts" is ignored, and this line is taken as your client's indictment or information.
      Line 2: this continuance has no findings, so it excludes nothing.
      Line 3: "with counsel" is ignored, and this line is taken as your client's first appearance.
      The deadline is on a weekend, and hasn't been moved. See Fed. R. Crim. P. 45(a).
      Line 7: this trial date has passed. If trial didn't begin then, enter the new date.

    Excludable periods
      2024-02-02 to 2024-03-06  line 5, motion "detain"
      2024-03-11 to 2024-03-12  line 4, codefendant delay "Roe" (open)

    Merged, so that no day is excluded twice
      2024-02-02 to 2024-03-06  2 days excluded
      2024-03-11 to 2024-03-12  0 days excluded

    Ledger
      2024-03-05 Tue  excluded: motion "detain"
      2024-03-06 Wed  excluded: motion "detain"
      2024-03-07 Thu  day 1
      2024-03-08 Fri  day 2  <- trial
      2024-03-09 Sat  day 3  <- PROVISIONAL deadline

    """

  expect_report(docket, "--as-of 2024-03-12 --limit 3", report)
}
