// What's copied, and what the user is told of it. refusals.tests has the runs that stop sooner.
import exec { Script }
import server/scenarios { CommandResult, run_command, start_command }
import /src/cases { Case, Offset, SmallLimit, date }
import /src/main {
  Clipboard, doe, doe_report, run_without_copy, set_clock, started_on, with_docket,
}

with scenarios

test "the deadline is copied, with its mark if it's provisional" {
  (ruling, expected) = each(
    ("", "September 23, 2026 (provisional)"),
    ("2026-08-31 motion decided: dismiss count 2", "September 22, 2026"),
  )

  with_docket(concat([doe, ruling]), clipboard: :working, () => {
    outcome = run_command("docket --as-of 2026-09-01")
    expect outcome.exit_code == 0
    expect outcome.stderr == "speedy-trial: copied to the clipboard: {expected}\n"
    expect Exec.stdin_of(0) == expected
  })
}

test "with --brief, the deadline is copied as YYYY-MM-DD, with its mark if it's provisional" {
  (lines, expected) = each(
    ("", "2026-05-18"),
    ("2026-04-01 motion filed", "2026-05-20 (provisional)"),
    ("2026-04-01 motion filed\n2026-04-02 motion decided", "2026-05-20 (provisional)"),
  )

  with_docket(started_on("2026-03-09") + lines, clipboard: :working, () => {
    set_clock("2026-04-01T12:00:00Z")
    outcome = run_command("docket --brief --as-of 2026-04-02")
    expect outcome.exit_code == 0 and Exec.calls.size == 1 and Exec.stdin_of(0) == expected
    expect outcome.stderr == "speedy-trial: copied to the clipboard: {expected}\n"
  })
}

test "what's copied and shown is the slow count for that file, day and limit" (
  case: Case,
  limit: SmallLimit,
  quiet_days: Offset,
) {
  as_of = case.latest() + quiet_days
  written = case.expected_deadline(limit, as_of)
  is_open = case.items.any(item => item.is_open())
  with_docket(case.lines().join("\n"), clipboard: :working, () => {
    set_clock("{date(as_of)}T12:00:00Z")
    outcome = run_command("docket --as-of {date(as_of)} --limit {limit}")
    expect outcome.exit_code == 0 and Exec.calls.size == 1
    expect Exec.stdin_of(0) == if is_open { "{written} (provisional)" } else { written }

    headline = outcome.stdout.lines()[0]
    expect headline.starts_with(if is_open { "PROVISIONAL" } else { "Final" })
    expect headline.ends_with(written)

    in_digits = "{date(case.deadline(limit, as_of))}"
    expect run_command("docket --brief --limit {limit}").stdout.starts_with("{in_digits}  docket: ")
    expect Exec.stdin_of(1) == if is_open { "{in_digits} (provisional)" } else { in_digits }
  })
}

test "the clipboard is left alone after a mistake, or on request" {
  with_docket(doe, clipboard: :working, () => {
    expect run_command("docket --as-of 2026-08-01").exit_code == 1
    expect run_command("docket --as-of 2026-09-01 --no-copy").exit_code == 0
    expect run_command("docket --as-of 2026-09-01 --no-copy --brief").exit_code == 0
    expect Exec.calls == []
  })
}

const not_copied = "The deadline was NOT copied to the clipboard."

test "without a clipboard, the report is whole and the user is told" {
  whole = doe_report.utf8_lossy()
  (headline, some(rest)) = whole.cut('\n') else panic("the report has several lines")
  with_docket(doe, () => {
    expect run_command("docket --as-of 2026-09-01") == CommandResult {
      stdout: "{headline}\n{not_copied}\n{rest}",
      stderr: "speedy-trial: couldn't reach the clipboard, so the deadline was NOT copied: September 23, 2026 (provisional)\n",
    }
  })
}

test "a failed copy is reported even if the reader goes away, as head does" {
  with_docket(doe, () => {
    process = start_command("docket --as-of 2026-09-01")
    process.close_output()
    expect process.wait_for_exit(1m) == 141
    expect process.stderr()
      == "speedy-trial: couldn't reach the clipboard, so the deadline was NOT copied: September 23, 2026 (provisional)\n"
  })
}

test "with --brief, a failed copy is reported beside the line, or if the reader goes away" {
  said = "speedy-trial: couldn't reach the clipboard, so the deadline was NOT copied: 2026-05-18\n"
  with_docket(started_on("2026-03-09"), () => {
    expect run_command("docket --brief --as-of 2026-03-10")
      == CommandResult { stdout: "2026-05-18  docket: 1 day counted, 69 left.\n", stderr: said }

    process = start_command("docket --brief --as-of 2026-03-10")
    process.close_output()
    expect process.wait_for_exit(1m) == 141 and process.stderr() == said
  })
}

test "a failed copy can be seen while the pager is open" {
  with_docket(doe, clipboard: :broken, () => {
    Exec.register("sh", Script { steps: [:read_to_end] })
    expect run_command("docket --as-of 2026-09-01", has_terminal: true).exit_code == 0
    expect Exec.stdin_of(Exec.calls.size - 1).lines()[..2]
      == ["PROVISIONAL deadline: Wednesday, September 23, 2026", not_copied]
  })
}

test "the report's second line says that the copy failed, just when it was tried and failed" {
  (clipboard, is_tried, is_paged) = (each(Clipboard.all), each(true, false), each(true, false))
  docket = each(started_on("2026-03-09"), started_on("2026-03-09", ["2026-04-01 motion filed"]))
  with_docket(docket, clipboard: clipboard, () => {
    Exec.register("sh", Script { steps: [:read_to_end] })
    var expected = run_without_copy("docket").stdout.lines().map(line => "{line}")
    expect not expected.any(line => line.contains("clipboard"))
    if is_tried and clipboard is not :working { expected.insert(1, not_copied) }

    outcome =
      run_command(if is_tried { "docket" } else { "docket --no-copy" }, has_terminal: is_paged)
    report = if is_paged { Exec.stdin_of(Exec.calls.size - 1) } else { outcome.stdout }
    expect outcome.exit_code == 0 and report == expected.join("\n") + "\n"
  })
}

type Reader = file | closed_pipe | pager | pager_that_is_quit | failing_pager

test "the user is told once whether the deadline was copied, however the report ends" {
  (clipboard, reader) = (each(Clipboard.all), each(Reader.all))
  with_docket(doe, clipboard: clipboard, () => {
    Exec.register("sh", match reader {
      :pager_that_is_quit => Script {}
      :failing_pager => Script { code: 127 }
      else => Script { steps: [:read_to_end] }
    })

    process =
      start_command("docket --as-of 2026-09-01", has_terminal: reader is not :file | :closed_pipe)
    if reader is :closed_pipe { process.close_output() }
    expect process.wait_for_exit(1m) == match reader {
      :closed_pipe => 141
      :failing_pager => 3
      else => 0
    }

    said = if reader is :file | :closed_pipe { process.stderr() } else { process.terminal_output() }
    word = if clipboard is :working {
      "copied to the clipboard"
    } else {
      "couldn't reach the clipboard, so the deadline was NOT copied"
    }

    expect said.lines().filter(line => line.contains("clipboard"))
      == ["speedy-trial: {word}: September 23, 2026 (provisional)"]
    expect said.lines().size == if reader is :failing_pager { 2 } else { 1 }
  })
}
