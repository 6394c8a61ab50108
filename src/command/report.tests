// The count in the report, and how the report reaches a pipe or the pager.
import exec { Script }
import server/scenarios { CommandResult, run_command, start_command }
import /src/main { doe, doe_report, expect_report, run_without_copy, started_on, with_docket }

with scenarios

test "the example docket's whole report" {
  with_docket(doe, () => {
    expect run_without_copy("docket --as-of 2026-09-01")
      == CommandResult { stdout: doe_report.utf8_lossy() }
  })
}

test "a docket with nothing open has a final deadline, under any limit" {
  with_docket(started_on("2026-03-09"), () => {
    expect run_command("docket --as-of 2026-03-09").stdout
      .starts_with("Final deadline on this docket: Monday, May 18, 2026\n")
    expect run_command("docket --as-of 2026-03-09 --limit 1").stdout
      .starts_with("Final deadline on this docket: Tuesday, March 10, 2026\n")
  })
}

test "the report says how much time is left" {
  with_docket(started_on("2026-03-09"), () => {
    expect run_command("docket --as-of 2026-03-10").stdout.contains("1 day counted, 69 left.")
    expect run_command("docket --as-of 2026-05-18").stdout.contains("70 days counted, 0 left.")
    expect run_command("docket --as-of 2026-05-19").stdout.contains("was reached 1 day ago.")
  })
}

test "findings that only begin with \"no\" exclude their continuance" {
  docket = """
    2024-03-04 indictment
    2024-03-04 first appearance
    2024-03-05 continuance through 2024-03-08 with findings: no time to prepare

    """

  report = """
    Final deadline on this docket: Monday, March 11, 2024
    The clock started on 2024-03-04. To the deadline: 3 days counted, 4 excluded.
    As of 2024-03-08: 0 days counted, 3 left.

    Excludable periods
      2024-03-05 to 2024-03-08  line 3, continuance of 2024-03-05: no time to prepare

    Merged, so that no day is excluded twice
      2024-03-05 to 2024-03-08  4 days excluded

    Ledger
      2024-03-05 Tue  excluded: continuance of 2024-03-05
      2024-03-06 Wed  excluded: continuance of 2024-03-05
      2024-03-07 Thu  excluded: continuance of 2024-03-05
      2024-03-08 Fri  excluded: continuance of 2024-03-05  <- as of this day
      2024-03-09 Sat  day 1
      2024-03-10 Sun  day 2
      2024-03-11 Mon  day 3  <- deadline

    """

  expect_report(docket, "--as-of 2024-03-08 --limit 3", report)
}

test "each arraignment excludes its day, and periods that touch are merged" {
  docket = """
    2024-03-01 indictment
    2024-03-04 arraignment
    2024-03-06 arraignment
    2024-03-07 competency exam ordered
    2024-03-08 competency decided

    """

  report = """
    Final deadline on this docket: Monday, March 11, 2024
    The clock started on 2024-03-04. To the deadline: 4 days counted, 3 excluded.
    As of 2024-03-09: 2 days counted, 2 left.

    Excludable periods
      2024-03-04 to 2024-03-04  line 2, arraignment
      2024-03-06 to 2024-03-06  line 3, arraignment
      2024-03-07 to 2024-03-08  line 4, competency exam

    Merged, so that no day is excluded twice
      2024-03-04 to 2024-03-04  0 days excluded
      2024-03-06 to 2024-03-08  3 days excluded

    Ledger
      2024-03-05 Tue  day 1
      2024-03-06 Wed  excluded: arraignment
      2024-03-07 Thu  excluded: competency exam
      2024-03-08 Fri  excluded: competency exam
      2024-03-09 Sat  day 2  <- as of this day
      2024-03-10 Sun  day 3
      2024-03-11 Mon  day 4  <- deadline

    """

  expect_report(docket, "--as-of 2024-03-09 --limit 4", report)
}

test "a ledger of several pieces has every day once" {
  with_docket(started_on("2026-03-09"), () => {
    rows = run_command("docket --as-of 2026-03-09 --limit 2001").stdout
      .lines()
      .filter(line => line.contains("  day "))
      .map(line => line.words().get(3)?.to_int())
    expect rows.size == 2001 and every at, number in rows { number == at + 1 }
  })
}

test "on a terminal, the whole report goes to the user's pager" {
  with_docket(doe, settings: ["PAGER=more"], () => {
    Exec.register("sh", Script { steps: [:read_to_end] })
    expect run_without_copy("docket --as-of 2026-09-01", has_terminal: true).exit_code == 0
    expect Exec.calls.size == 1 and Exec.calls[0][2].ends_with("exec more")
    expect Exec.stdin_of(0) == doe_report.utf8_lossy()
  })
}

test "a pager that fails is reported" {
  with_docket(doe, settings: ["PAGER=more"], () => {
    Exec.register("sh", Script { code: 127 })
    expect run_without_copy("docket --as-of 2026-09-01", has_terminal: true).exit_code == 3
  })
}

test "a reader that goes away ends the command quietly" {
  with_docket(doe, () => {
    process = start_command("docket --as-of 2026-09-01")
    process.close_output()
    expect process.wait_for_exit(1m) == 141
  })
}
