// Today's date, and the lines that are dated after it.
import server/scenarios { run_command }
import /src/cases { Case, Nearby, Offset, date }
import /src/main {
  expect_report, run_without_copy, set_clock, started_on, warnings_in, with_docket,
}

with scenarios

test "today is the date where the user is" {
  (rule, today) = each(("TZ=UTC", "2026-04-02"), ("TZ=PST8", "2026-04-01"))
  with_docket(started_on("2026-03-09"), settings: [rule], () => {
    set_clock("2026-04-02T03:00:00Z")
    expect run_command("docket").stdout.contains("As of {today}:")
  })
}

test "with --as-of, today is where the user is, or in UTC if that can't be told" {
  (rule, now, mark) = each(
    ("TZ=UTC", "2026-03-08T23:59:00Z", "PROVISIONAL"),
    ("TZ=UTC", "2026-03-09T00:00:00Z", "Final"),
    ("TZ=PST8", "2026-03-09T07:59:00Z", "PROVISIONAL"),
    ("TZ=JST-9", "2026-03-08T15:00:00Z", "Final"),
    ("TZ=Nowhere/Town", "2026-03-08T23:59:00Z", "PROVISIONAL"),
    ("TZ=Nowhere/Town", "2026-03-09T00:00:00Z", "Final"),
  )

  with_docket(started_on("2026-03-09"), settings: [rule], () => {
    set_clock(now)
    outcome = run_without_copy("docket --as-of 2026-04-01")
    expect outcome.exit_code == 0 and outcome.stdout.starts_with(mark)
  })
}

test "a ruling that's only expected doesn't make the deadline final" {
  motion = ["2026-04-01 motion filed: suppress", "2027-01-19 motion decided: suppress"]
  with_docket(started_on("2026-03-09", motion), clipboard: :working, () => {
    report = run_command("docket --as-of 2027-02-01").stdout
    expect report.starts_with("PROVISIONAL deadline: Monday, March 8, 2027\n")
    expect report.contains(
      "\n  Line 4: 2027-01-19 is still to come, so the deadline is provisional.\n"
    )
    expect report.ends_with("<- PROVISIONAL deadline\n")
    expect Exec.stdin_of(0) == "March 8, 2027 (provisional)"
  })
}

test "a docket that's all still to come has a warning for each line, in order" {
  docket = """
    2099-03-02 indictment
    2099-03-06 motion decided: suppress
    2099-03-02 first appearance
    2099-03-04 motion filed: suppress

    """

  report = """
    PROVISIONAL deadline: Monday, March 9, 2099
    The clock started on 2099-03-02. To the deadline: 4 days counted, 3 excluded.
    As of 2099-03-06: 1 day counted, 3 left.

    Warnings
      Line 1: 2099-03-02 is still to come, so the deadline is provisional.
      Line 2: 2099-03-06 is still to come, so the deadline is provisional.
      Line 3: 2099-03-02 is still to come, so the deadline is provisional.
      Line 4: 2099-03-04 is still to come, so the deadline is provisional.

    Excludable periods
      2099-03-04 to 2099-03-06  line 4, motion "suppress"

    Merged, so that no day is excluded twice
      2099-03-04 to 2099-03-06  3 days excluded

    Ledger
      2099-03-03 Tue  day 1
      2099-03-04 Wed  excluded: motion "suppress"
      2099-03-05 Thu  excluded: motion "suppress"
      2099-03-06 Fri  excluded: motion "suppress"  <- as of this day
      2099-03-07 Sat  day 2
      2099-03-08 Sun  day 3
      2099-03-09 Mon  day 4  <- PROVISIONAL deadline

    """

  expect_report(docket, "--as-of 2099-03-06 --limit 4", report)
}

test "a later as-of day, or a continuance that runs past today, leaves the deadline final" {
  docket = """
    2024-03-04 indictment
    2024-03-04 first appearance
    2024-03-05 continuance from 2099-01-05 through 2099-01-09 with findings: counsel is in another trial

    """

  report = """
    Final deadline on this docket: Thursday, March 7, 2024
    The clock started on 2024-03-04. To the deadline: 3 days counted, 0 excluded.
    As of 2099-01-06: the limit was reached 27,333 days ago.

    Warnings
      Line 3: this period begins after the deadline, and doesn't move it.

    Excludable periods
      2099-01-05 to 2099-01-09  line 3, continuance of 2024-03-05: counsel is in another trial

    Merged, so that no day is excluded twice
      2099-01-05 to 2099-01-09  0 days excluded

    Ledger
      2024-03-05 Tue  day 1
      2024-03-06 Wed  day 2
      2024-03-07 Thu  day 3  <- deadline

    """

  expect_report(docket, "--as-of 2099-01-06 --limit 3", report)
}

fn row_in(report: Str, day: Int) -> Text {
  report.lines().last_where(line => line.starts_with("  {date(day)} ")) else panic("it has a row")
}

// The report from its list of periods on, with no mark on the deadline.
fn count_in(report: Str) -> Text {
  (_, some(rest)) = report.cut_text("\nExcludable periods\n") else panic("there's an arraignment")
  rest.replace("PROVISIONAL ", "")
}

test "any line that's dated after today marks the deadline, and leaves the count alone" (
  case: Case,
  quiet_days: Offset,
  pick: Offset,
  nearby: Nearby,
) {
  as_of = case.latest() + quiet_days
  days = case.events().map(event => event.0)
  today = days[pick % days.size] + nearby
  var to_come = List<Text>()
  for at, day in days {
    if day > today {
      to_come.push("Line {at + 1}: {date(day)} is still to come, so the deadline is provisional.")
    }
  }

  is_final = to_come.is_empty() and not case.items.any(item => item.is_open())
  written = case.expected_deadline(70, as_of)
  with_docket(case.lines().join("\n"), clipboard: :working, () => {
    set_clock("{date(today)}T12:00:00Z")
    report = run_command("docket --as-of {date(as_of)}").stdout
    expect report.starts_with(if is_final { "Final" } else { "PROVISIONAL" })
    expect report.lower_ascii().contains("final") == is_final
    expect row_in(report, case.deadline(70, as_of))
      .ends_with(if is_final { "<- deadline" } else { "<- PROVISIONAL deadline" })
    if case.expected_verdict(70, as_of) is some(verdict) {
      expect report.lines()[3].ends_with(verdict + if is_final { "." } else { " (provisional)." })
    }

    expect Exec.stdin_of(0) == if is_final { written } else { "{written} (provisional)" }

    expect report.lines()
      .filter(line => line.contains(": deadline "))
      .all(line => line.ends_with(" (provisional).") != is_final)

    set_clock("{date(as_of)}T12:00:00Z")
    in_due_course = run_without_copy("docket").stdout
    expect warnings_in(report) == to_come + warnings_in(in_due_course)
    expect report.lines()[1..3] == in_due_course.lines()[1..3]
    expect count_in(report) == count_in(in_due_course)
  })
}
