// The line that --brief prints. clipboard.tests has what it copies.
import server/scenarios { CommandResult, run_command, write_file }
import /src/cases { Case, Nearby, Offset, SmallLimit, date }
import /src/main {
  expect_report, run_without_copy, set_clock, started_on, warnings_in, with_docket,
}

with scenarios

fn expect_brief(name: Str, docket: Str, options: Str, line: Str) {
  with_docket(docket, name: name, () => {
    expect run_without_copy("'{name}' --brief {options}") == CommandResult { stdout: "{line}\n" }
  })
}

const examples = embed "../../examples/"

test "the example dockets give the list in README.md" {
  var list = List<Text>()
  with_docket("", () => {
    for (name, docket) in examples {
      write_file("examples/{name}", docket)
      list.push(run_without_copy("examples/{name} --as-of 2026-09-01 --brief").stdout)
    }
  })

  expect list.sorted() == [
    "2026-08-24  examples/poe.txt: the limit was reached 8 days ago; 1 warning.\n",
    "2026-09-05  examples/roe.txt: 66 days counted, 4 left; trial in time, 3 to spare; 1 warning.\n",
    "2026-09-23  examples/doe.txt: 48 days counted, 22 left; 3 warnings (provisional).\n",
  ]
}

test "the brief line has the deadline, the docket's name and the count" {
  expect_brief(
    "doe.txt",
    started_on("2024-03-01", [
      "2024-03-03 motion filed: detain",
      "2024-03-05 motion decided: detain",
      "2024-03-06 continuance from 2024-03-08 through 2024-03-08 with findings: witness is away",
    ]),
    "--as-of 2024-03-06 --limit 6",
    "2024-03-11  doe.txt: 2 days counted, 4 left.",
  )
}

test "the brief line has the trial's verdict before the number of warnings" {
  expect_brief(
    "roe.txt",
    started_on("2024-03-01", [
      "2024-03-03 motion filed: detain",
      "2024-03-05 motion decided: detain",
      "2024-03-02 trial set for 2024-03-12",
    ]),
    "--as-of 2024-03-06 --limit 6",
    "2024-03-10  roe.txt: 2 days counted, 4 left; trial LATE by 2; 1 warning.",
  )
}

test "the brief line says when the limit was reached" {
  expect_brief(
    "poe.txt",
    started_on("2024-03-01", [
      "2024-03-04 continuance through 2024-03-12 without findings",
      "2024-03-11 motion filed: dismiss",
      "2024-03-12 motion decided: dismiss",
    ]),
    "--as-of 2024-03-14 --limit 6",
    "2024-03-07  poe.txt: the limit was reached 7 days ago; 2 warnings.",
  )
}

test "the brief line keeps a disputed period excluded, and the name as it was typed" {
  expect_brief(
    "clients/jane doe.txt",
    started_on("2024-03-01", [
      "2024-03-02 disputed continuance through 2024-03-10 with findings: counsel needs time",
      "2024-03-02 trial set for 2024-03-14",
    ]),
    "--as-of 2024-03-11 --limit 4",
    "2024-03-14  clients/jane doe.txt: 1 day counted, 3 left; trial in time, 0 to spare.",
  )
}

test "the brief line on the deadline itself has a trial that day in time" {
  expect_brief(
    "moe.txt",
    started_on("2024-03-01", ["2024-03-02 trial set for 2024-03-05"]),
    "--as-of 2024-03-05 --limit 4",
    "2024-03-05  moe.txt: 4 days counted, 0 left; trial in time, 0 to spare.",
  )
}

test "the brief line counts a line before the appearance, and a continuance within another" {
  docket = """
    2024-03-04 indictment
    2024-03-04 first appearance
    2024-03-05 continuance through 2024-03-10 with findings: complex case
    2024-03-06 continuance through 2024-03-10 with findings: new counsel
    2023-03-06 trial set for 2024-03-14

    """

  expect_report(
    docket,
    "--as-of 2024-03-11 --limit 3 --brief",
    "2024-03-13  docket: 1 day counted, 2 left; trial LATE by 1; 2 warnings.\n",
  )
}

test "the numbers in the brief line take commas" {
  docket = "2020-01-06 indictment\n2020-01-06 arraignment\n2020-01-06 trial set for 2024-03-15\n"
  line = "2020-03-16  old.txt: the limit was reached 1,459 days ago; trial LATE by 1,460"
  with_docket("", () => {
    command = "old.txt --brief --as-of 2024-03-14 --limit 70"
    write_file("old.txt", docket)
    expect run_without_copy(command) == CommandResult { stdout: "{line}.\n" }

    write_file(
      "old.txt",
      docket + "2020-01-07 continuance through 2020-01-08 without findings\n".repeat(1000),
    )
    expect run_without_copy(command) == CommandResult { stdout: "{line}; 1,000 warnings.\n" }
  })
}

test "the brief line marks a deadline that an open period makes provisional" {
  expect_brief(
    "doe.txt",
    started_on("2024-03-01", [
      "2024-03-03 motion filed: detain",
      "2024-03-02 trial set for 2024-03-12",
    ]),
    "--as-of 2024-03-06 --limit 6",
    "2024-03-11  doe.txt: 1 day counted, 5 left; trial LATE by 1; 1 warning (provisional).",
  )
}

test "the brief line marks a deadline from a line that's still to come" {
  expect_brief(
    "doe.txt",
    started_on("2024-03-01", [
      "2024-03-03 motion filed: detain",
      "2027-01-08 motion decided: detain",
    ]),
    "--as-of 2027-01-08 --limit 6",
    "2027-01-13  doe.txt: 1 day counted, 5 left; 3 warnings (provisional).",
  )
}

test "the brief line is the same whatever the docket's capitals, spaces and line endings" {
  lines = [
    "# United States v. Doe",
    "",
    "2024-03-04 INDICTMENT",
    "2024-03-04  First Appearance",
    "2024-03-05 motion filed: dismiss count\u{a0}2",
    "2024-03-06 motion decided:dismiss  count 2",
    "2024-03-08 Disputed motion filed: sever",
    "2024-03-05 trial set for 2024-03-14",
  ]

  expect_brief(
    "doe.txt",
    lines.join("\r\n") + "\r\n",
    "--as-of 2024-03-09 --limit 4",
    "2024-03-12  doe.txt: 1 day counted, 3 left; trial LATE by 2; 1 warning (provisional).",
  )
}

test "a docket's name can't break the brief line in two" {
  (name, shown) = each(("Peña.txt", "Peña.txt"), ("doe\nroe.txt", "doe\u{fffd}roe.txt"))
  expect_brief(
    name,
    started_on("2024-03-01"),
    "--as-of 2024-03-01 --limit 3",
    "2024-03-04  {shown}: 0 days counted, 3 left.",
  )
}

test "the brief line isn't paged, even on a terminal" {
  with_docket(started_on("2026-03-09"), settings: ["PAGER=more"], () => {
    outcome = run_without_copy("--brief ./docket --as-of 2026-03-10", has_terminal: true)
    expect outcome.exit_code == 0 and Exec.calls == []
    expect outcome.stdout.lines() == ["2026-05-18  ./docket: 1 day counted, 69 left."]
  })
}

test "the brief line says what the report does, and has the slow count's deadline" (
  case: Case,
  limit: SmallLimit,
  quiet_days: Offset,
  nearby: Nearby,
) {
  as_of = case.latest() + quiet_days
  with_docket(case.lines().join("\n"), () => {
    set_clock("{date(case.latest() + nearby)}T12:00:00Z")
    command = "docket --as-of {date(as_of)} --limit {limit}"
    report = run_without_copy(command).stdout
    (_, some(standing)) = report.lines()[2].cut_text(": ") else panic("it's the \"As of\" line")
    var parts: List<Text> = [standing.trim_suffix(".")]
    if case.expected_verdict(limit, as_of) is some(verdict) {
      expect report.lines()[3].contains(verdict)
      parts.push("trial {verdict}")
    }

    to_read = warnings_in(report).size
    if to_read > 0 {
      parts.push(if to_read == 1 { "1 warning" } else { "{to_read} warnings" })
    }

    mark = if report.starts_with("Final") { "" } else { " (provisional)" }
    expect run_without_copy("{command} --brief") == CommandResult {
      stdout: "{date(case.deadline(limit, as_of))}  docket: {parts.join("; ")}{mark}.\n",
    }
  })
}

test "--help mentions --brief" {
  with_docket("", () => { expect run_command("--help").stdout.contains("\n  --brief ") })
}
