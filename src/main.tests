// These tests run the real main on a simulated machine.
import exec { Script }
import server/scenarios { CommandResult, move_clock, run_command, start_command, write_file }
import ./cases { Case, Nearby, Offset, SmallLimit, date }

with scenarios

pub const doe: [u8] = embed "../examples/doe.txt"
pub const doe_report: [u8] = embed "../test/doe.out"

pub type Clipboard = working | broken | missing

// Plays the scene on a machine that has this docket, at noon on January 7, 2027. What the command
// copies is the input of a stand-in for xclip, which a test reads with Exec.stdin_of.
pub fn with_docket(
  docket: [u8],
  name: Str = "docket",
  clipboard: Clipboard = :missing,
  settings: [Str] = [],
  scene: fn(),
) {
  display: List<Str> = if clipboard is :missing { [] } else { ["DISPLAY=:0"] }
  scenarios.run(
    main,
    autostart: false,
    settings: settings + display,
    files: [(name, docket)],
    () => {
      set_clock("2027-01-07T12:00:00Z")
      Exec.only_scripts = true
      Exec.register("xclip", Script {
        steps: [:read_to_end],
        code: if clipboard is :broken { 1 } else { 0 },
      })

      scene()
    },
  )
}

// A docket with an indictment and a first appearance on this day, and these lines from line 3 on.
pub fn started_on(day: Str, lines: [Str] = []) -> Text {
  "{day} indictment\n{day} first appearance\n" + lines.map(line => "{line}\n").join("")
}

pub fn run_without_copy(arguments: Str, has_terminal: Bool = false) -> CommandResult {
  run_command("{arguments} --no-copy", has_terminal: has_terminal)
}

pub fn set_clock(moment: Str) {
  move_clock((time.parse(moment) else panic("a bad time")) - Clock.now())
}

test "the example docket's whole report" {
  with_docket(doe, () => {
    expect run_without_copy("docket --as-of 2026-09-01")
      == CommandResult { stdout: doe_report.utf8_lossy() }
  })
}

test "a docket with nothing open has a final deadline, under any limit" {
  with_docket(started_on("2026-03-09"), () => {
    expect run_command("docket --as-of 2026-03-09").stdout
      .starts_with("Final deadline on this docket: Monday, May 18, 2026\n")
    expect run_command("docket --as-of 2026-03-09 --limit 1").stdout
      .starts_with("Final deadline on this docket: Tuesday, March 10, 2026\n")
  })
}

test "the report says how much time is left" {
  with_docket(started_on("2026-03-09"), () => {
    expect run_command("docket --as-of 2026-03-10").stdout.contains("1 day counted, 69 left.")
    expect run_command("docket --as-of 2026-05-18").stdout.contains("70 days counted, 0 left.")
    expect run_command("docket --as-of 2026-05-19").stdout.contains("was reached 1 day ago.")
  })
}

test "today is the date where the user is" {
  (rule, today) = each(("TZ=UTC", "2026-04-02"), ("TZ=PST8", "2026-04-01"))
  with_docket(started_on("2026-03-09"), settings: [rule], () => {
    set_clock("2026-04-02T03:00:00Z")
    expect run_command("docket").stdout.contains("As of {today}:")
  })
}

test "on a terminal, the whole report goes to the user's pager" {
  with_docket(doe, settings: ["PAGER=more"], () => {
    Exec.register("sh", Script { steps: [:read_to_end] })
    expect run_without_copy("docket --as-of 2026-09-01", has_terminal: true).exit_code == 0
    expect Exec.calls.size == 1 and Exec.calls[0][2].ends_with("exec more")
    expect Exec.stdin_of(0) == doe_report.utf8_lossy()
  })
}

test "a pager that fails is reported" {
  with_docket(doe, settings: ["PAGER=more"], () => {
    Exec.register("sh", Script { code: 127 })
    expect run_without_copy("docket --as-of 2026-09-01", has_terminal: true).exit_code == 3
  })
}

test "a reader that goes away ends the command quietly" {
  with_docket(doe, () => {
    process = start_command("docket --as-of 2026-09-01")
    process.close_output()
    expect process.wait_for_exit(1m) == 141
  })
}

test "a ledger of several pieces has every day once" {
  with_docket(started_on("2026-03-09"), () => {
    rows = run_command("docket --as-of 2026-03-09 --limit 2001").stdout
      .lines()
      .filter(line => line.contains("  day "))
      .map(line => line.words().get(3)?.to_int())
    expect rows.size == 2001 and every at, number in rows { number == at + 1 }
  })
}

test "a ruling that's only expected doesn't make the deadline final" {
  motion = ["2026-04-01 motion filed: suppress", "2027-01-19 motion decided: suppress"]
  with_docket(started_on("2026-03-09", motion), clipboard: :working, () => {
    report = run_command("docket --as-of 2027-02-01").stdout
    expect report.starts_with("PROVISIONAL deadline: Monday, March 8, 2027\n")
    expect report.contains(
      "\n  Line 4: 2027-01-19 is still to come, so the deadline is provisional.\n"
    )
    expect report.ends_with("<- PROVISIONAL deadline\n")
    expect Exec.stdin_of(0) == "March 8, 2027 (provisional)"
  })
}

pub fn warnings_in(report: Str) -> List<Text> {
  (_, some(rest)) = report.cut_text("\nWarnings\n") else return []
  rest.cut_text("\n\n").0.lines().map(line => "{line.trim()}")
}

fn row_in(report: Str, day: Int) -> Text {
  report.lines().last_where(line => line.starts_with("  {date(day)} ")) else panic("it has a row")
}

// The report from its list of periods on, with no mark on the deadline.
fn count_in(report: Str) -> Text {
  (_, some(rest)) = report.cut_text("\nExcludable periods\n") else panic("there's an arraignment")
  rest.replace("PROVISIONAL ", "")
}

test "any line that's dated after today marks the deadline, and leaves the count alone" (
  case: Case,
  quiet_days: Offset,
  pick: Offset,
  nearby: Nearby,
) {
  as_of = case.latest() + quiet_days
  days = case.events().map(event => event.0)
  today = days[pick % days.size] + nearby
  var to_come = List<Text>()
  for at, day in days {
    if day > today {
      to_come.push("Line {at + 1}: {date(day)} is still to come, so the deadline is provisional.")
    }
  }

  is_final = to_come.is_empty() and not case.items.any(item => item.is_open())
  written = case.expected_deadline(70, as_of)
  with_docket(case.lines().join("\n"), clipboard: :working, () => {
    set_clock("{date(today)}T12:00:00Z")
    report = run_command("docket --as-of {date(as_of)}").stdout
    expect report.starts_with(if is_final { "Final" } else { "PROVISIONAL" })
    expect report.lower_ascii().contains("final") == is_final
    expect row_in(report, case.deadline(70, as_of))
      .ends_with(if is_final { "<- deadline" } else { "<- PROVISIONAL deadline" })
    if case.expected_verdict(70, as_of) is some(verdict) {
      expect report.lines()[3].ends_with(verdict + if is_final { "." } else { " (provisional)." })
    }

    expect Exec.stdin_of(0) == if is_final { written } else { "{written} (provisional)" }

    expect report.lines()
      .filter(line => line.contains(": deadline "))
      .all(line => line.ends_with(" (provisional).") != is_final)

    set_clock("{date(as_of)}T12:00:00Z")
    in_due_course = run_without_copy("docket").stdout
    expect warnings_in(report) == to_come + warnings_in(in_due_course)
    expect report.lines()[1..3] == in_due_course.lines()[1..3]
    expect count_in(report) == count_in(in_due_course)
  })
}

test "with --as-of, today is where the user is, or in UTC if that can't be told" {
  (rule, now, mark) = each(
    ("TZ=UTC", "2026-03-08T23:59:00Z", "PROVISIONAL"),
    ("TZ=UTC", "2026-03-09T00:00:00Z", "Final"),
    ("TZ=PST8", "2026-03-09T07:59:00Z", "PROVISIONAL"),
    ("TZ=JST-9", "2026-03-08T15:00:00Z", "Final"),
    ("TZ=Nowhere/Town", "2026-03-08T23:59:00Z", "PROVISIONAL"),
    ("TZ=Nowhere/Town", "2026-03-09T00:00:00Z", "Final"),
  )

  with_docket(started_on("2026-03-09"), settings: [rule], () => {
    set_clock(now)
    outcome = run_without_copy("docket --as-of 2026-04-01")
    expect outcome.exit_code == 0 and outcome.stdout.starts_with(mark)
  })
}

// Expects this report and nothing else.
pub fn expect_report(docket: Str, options: Str, report: Str) {
  with_docket(docket, () => {
    expect run_without_copy("docket {options}") == CommandResult { stdout: report }
  })
}

test "a docket that's all still to come has a warning for each line, in order" {
  docket = """
    2099-03-02 indictment
    2099-03-06 motion decided: suppress
    2099-03-02 first appearance
    2099-03-04 motion filed: suppress

    """

  report = """
    PROVISIONAL deadline: Monday, March 9, 2099
    The clock started on 2099-03-02. To the deadline: 4 days counted, 3 excluded.
    As of 2099-03-06: 1 day counted, 3 left.

    Warnings
      Line 1: 2099-03-02 is still to come, so the deadline is provisional.
      Line 2: 2099-03-06 is still to come, so the deadline is provisional.
      Line 3: 2099-03-02 is still to come, so the deadline is provisional.
      Line 4: 2099-03-04 is still to come, so the deadline is provisional.

    Excludable periods
      2099-03-04 to 2099-03-06  line 4, motion "suppress"

    Merged, so that no day is excluded twice
      2099-03-04 to 2099-03-06  3 days excluded

    Ledger
      2099-03-03 Tue  day 1
      2099-03-04 Wed  excluded: motion "suppress"
      2099-03-05 Thu  excluded: motion "suppress"
      2099-03-06 Fri  excluded: motion "suppress"  <- as of this day
      2099-03-07 Sat  day 2
      2099-03-08 Sun  day 3
      2099-03-09 Mon  day 4  <- PROVISIONAL deadline

    """

  expect_report(docket, "--as-of 2099-03-06 --limit 4", report)
}

test "a later as-of day, or a continuance that runs past today, leaves the deadline final" {
  docket = """
    2024-03-04 indictment
    2024-03-04 first appearance
    2024-03-05 continuance from 2099-01-05 through 2099-01-09 with findings: counsel is in another trial

    """

  report = """
    Final deadline on this docket: Thursday, March 7, 2024
    The clock started on 2024-03-04. To the deadline: 3 days counted, 0 excluded.
    As of 2099-01-06: the limit was reached 27,333 days ago.

    Warnings
      Line 3: this period begins after the deadline, and doesn't move it.

    Excludable periods
      2099-01-05 to 2099-01-09  line 3, continuance of 2024-03-05: counsel is in another trial

    Merged, so that no day is excluded twice
      2099-01-05 to 2099-01-09  0 days excluded

    Ledger
      2024-03-05 Tue  day 1
      2024-03-06 Wed  day 2
      2024-03-07 Thu  day 3  <- deadline

    """

  expect_report(docket, "--as-of 2099-01-06 --limit 3", report)
}

test "findings that only begin with \"no\" exclude their continuance" {
  docket = """
    2024-03-04 indictment
    2024-03-04 first appearance
    2024-03-05 continuance through 2024-03-08 with findings: no time to prepare

    """

  report = """
    Final deadline on this docket: Monday, March 11, 2024
    The clock started on 2024-03-04. To the deadline: 3 days counted, 4 excluded.
    As of 2024-03-08: 0 days counted, 3 left.

    Excludable periods
      2024-03-05 to 2024-03-08  line 3, continuance of 2024-03-05: no time to prepare

    Merged, so that no day is excluded twice
      2024-03-05 to 2024-03-08  4 days excluded

    Ledger
      2024-03-05 Tue  excluded: continuance of 2024-03-05
      2024-03-06 Wed  excluded: continuance of 2024-03-05
      2024-03-07 Thu  excluded: continuance of 2024-03-05
      2024-03-08 Fri  excluded: continuance of 2024-03-05  <- as of this day
      2024-03-09 Sat  day 1
      2024-03-10 Sun  day 2
      2024-03-11 Mon  day 3  <- deadline

    """

  expect_report(docket, "--as-of 2024-03-08 --limit 3", report)
}
