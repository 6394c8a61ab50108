// What the command says when it stops without a deadline.
import server/scenarios { CommandResult, run_command, write_file }
import /src/cases { Case, Offset, date }
import /src/entries
import /src/main { Clipboard, run_without_copy, started_on, with_docket }

with scenarios

const no_findings =
  "that says there are no findings. If the judge made none, write \"without findings\""

const nothing_was_copied = "speedy-trial: nothing was copied, so the clipboard is as it was\n"

fn refusal(exit_code: Int, message: Str) -> CommandResult {
  CommandResult { exit_code, stderr: "speedy-trial: {message}\n" }
}

// A refusal without --no-copy has one line more.
fn refusal_before_copy(exit_code: Int, message: Str) -> CommandResult {
  CommandResult { exit_code, stderr: "speedy-trial: {message}\n{nothing_was_copied}" }
}

data Refused {
  docket: List<u8>,
  reason: Text,
  exit_code: Int = 1,
  options: Text = "--as-of 2024-03-08 --limit 3",
}

// A docket whose clock has started, and that's refused for these lines, which begin at line 3.
fn bad_lines(lines: [Str], reason: Str) -> Refused {
  Refused { docket: started_on("2024-03-04", lines).into_bytes(), reason }
}

// The same, with a byte that isn't UTF-8 between two texts.
fn bad_byte(before: Str, after: Str) -> Refused {
  section_sign: [u8; 1] = [0xa7]  // as Windows-1252 has it
  Refused {
    docket: concat([started_on("2024-03-04"), before, section_sign, after]),
    reason: "line 3: this isn't UTF-8. Save the docket as UTF-8",
    exit_code: 2,
  }
}

// Each way to refuse what a docket holds. To test another, add it here.
fn each_refused_docket() -> Refused {
  each(
    bad_byte("2024-03-05 motion filed: ", " 3161\n# Peña"),
    bad_byte("# Peña", ""),
    bad_byte("", "\n"),
    bad_lines(["2024-03-05 trial"], "line 3: write \"trial set for DATE\""),
    bad_lines(["2024-03-06 trial set for 2024-03-05"], "line 3: a trial can't be before its order"),
    bad_lines(
      ["2024-03-05 continuance through 2024-03-08 with findings: None."],
      "line 3: {no_findings}",
    ),
    bad_lines(
      [
        "2024-03-05 continuance through 2024-03-06 with findings: complex case",
        "2024-03-07 continuance through 2024-03-08 with findings: N/A",
      ],
      "line 4: {no_findings}",
    ),
    bad_lines(
      ["2024-03-05 motion filed: detain", "2024-03-06 disputed motion decided: detain"],
      "line 4: only motion filed, competency exam ordered, codefendant delay began and a continuance with findings can be disputed",
    ),
    bad_lines(["2024-03-05 motion decided"], "line 3: there's no \"motion filed\" line for motion"),
    bad_lines(
      ["2024-03-05 motion decided: bail"],
      "line 3: there's no \"motion filed\" line for motion \"bail\"",
    ),
    bad_lines(
      [
        "2024-03-05 trial set for 2024-03-20",
        "2024-03-06 trial set for 2024-03-21",
        "2024-03-05 trial set for 2024-03-22",
      ],
      "line 5: line 3 is a trial order of the same date. Keep just the one that governs",
    ),
    bad_lines(
      [
        "2024-03-05 motion filed: sever",
        "2024-03-07 motion submitted: sever",
        "2024-03-06 motion decided: sever",
      ],
      "line 5: this can't be dated before line 4",
    ),
    bad_lines(
      ["2024-03-05 motion filed: sever", "2024-03-06 disputed motion filed: sever"],
      "line 4: this repeats line 3. Give each one its own name, after a colon",
    ),
    bad_lines(
      ["2024-03-05 motion filed: sever", "2024-03-09 motion decided: sever"],
      "line 4: 2024-03-09 is still to come on 2024-03-08. To count as of a later day, use --as-of",
    ),
    Refused {
      docket: [],
      reason: "the clock hasn't started: the docket has no indictment or information",
      options: "",
    },
    Refused {
      docket: copy "2024-03-04 indictment".bytes,
      reason: "the clock hasn't started: the docket has no first appearance or arraignment",
    },
    Refused {
      docket: started_on("9999-12-01").into_bytes(),
      reason: "the deadline would be after the year 9999",
      options: "--as-of 9999-12-01",
    },
  )
}

test "every refusal of what a docket holds begins with its name, as the brief line shows it" {
  refused = each_refused_docket()
  (name, shown) = each(
    ("clients/jane doe.txt", "clients/jane doe.txt"),
    ("Peña.txt", "Peña.txt"),
    ("\{\"roe\\.txt", "\{\"roe\\.txt"),
    ("doe\n\t\u{202e}roe.txt", "doe\u{fffd}\u{fffd}\u{fffd}roe.txt"),
  )

  with_docket(refused.docket, name: name, () => {
    expected = refusal(refused.exit_code, "{shown}: {refused.reason}")
    expect run_without_copy("'{name}' {refused.options}") == expected
    expect run_without_copy("'{name}' {refused.options} --brief") == expected

    write_file(name, started_on("2026-03-09"))
    expect run_without_copy("'{name}' --brief").stdout.starts_with("2026-05-18  {shown}: ")
  })
}

test "findings of \"none\" are refused, and don't cost the client days" {
  order =
    "2026-03-02 indictment\n2026-03-02 first appearance\n2026-03-04 continuance through 2026-04-30"
  with_docket("{order} with findings: none", () => {
    expect run_command("docket") == refusal_before_copy(1, "docket: line 3: {no_findings}")

    write_file("docket", "{order} without findings")
    expect run_command("docket").stdout
      .starts_with("Final deadline on this docket: Monday, May 11, 2026\n")
  })
}

test "a bad command line, file or time zone exits with 2" {
  with_docket(started_on("2026-03-09"), settings: ["TZ=Nowhere/Town"], () => {
    expect run_command(each("missing", "missing --brief"))
      == refusal_before_copy(2, "\"missing\": no such file or folder")
    expect run_command("docket --limit 0") == refusal(2, "--limit must be at least 1 (see --help)")
    expect run_command("docket --as-of 2026-02-30").exit_code == 2
    expect run_command("docket").exit_code == 2
  })
}

test "bad options and --help say nothing of a copy" {
  arguments = each("", "docket --limit 0", "docket --as-of 2026-02-30", "docket --short", "--help")
  with_docket(started_on("2026-03-09"), clipboard: :working, () => {
    outcome = run_command(arguments)
    expect outcome.exit_code == if arguments == "--help" { 0 } else { 2 }
    expect not outcome.stderr.contains("copied") and Exec.calls == []
  })
}

test "a refusal says that the last client's date is still on the clipboard" {
  with_docket(started_on("2026-03-09"), clipboard: :working, () => {
    expect run_command("docket --as-of 2026-03-09").exit_code == 0

    write_file("poe.txt", "2024-03-04 indictment\n")
    expect run_command("poe.txt --as-of 2024-03-06 --limit 3") == refusal_before_copy(
      1,
      "poe.txt: the clock hasn't started: the docket has no first appearance or arraignment",
    )

    expect Exec.calls.size == 1 and Exec.stdin_of(0) == "May 18, 2026"
  })
}

type EarlyStop = refusal | unreadable_file | bad_time_zone

test "each run that stops before the copy ends by saying so, except under --no-copy" {
  (docket, arguments, zone, exit_code) = match each(EarlyStop.all) {
    :refusal => {
      refused = each_refused_docket()
      (refused.docket, "docket {refused.options}", "UTC", refused.exit_code)
    }
    :unreadable_file => (concat([started_on("2026-03-09")]), each("missing", "."), "UTC", 2)
    :bad_time_zone => (concat([started_on("2026-03-09")]), "docket", "Nowhere/Town", 2)
  }

  command = arguments + each("", " --brief")
  with_docket(docket, clipboard: each(Clipboard.working, :missing), settings: ["TZ={zone}"], () => {
    quiet = run_without_copy(command)
    expect quiet.exit_code == exit_code and quiet.stderr.lines().size == 1
    expect not quiet.stderr.contains("copied")
    expect run_command(command)
      == CommandResult { exit_code, stderr: quiet.stderr + nothing_was_copied }
    expect Exec.calls == []
  })
}

// Something that can be wrong with a docket. An Offset says by how many days.
type Fault =
  | future_event(Offset)
  | future_ruling(Offset)
  | repeated_name(entries.Kind, Offset)
  | second_ruling(entries.Kind)
  | second_indictment
  | ruling_before_filing(entries.Kind, Offset)
  | submitted_before_filing(Offset)
  | ruling_before_submission(Offset)
  | misspelled_name(entries.Kind)
  | wrong_kind
  | unknown_event
  | impossible_date
  | backward_continuance(Offset)
  | missing_findings
  | hidden_line
  | future_trial_order(Offset)
  | trial_before_order(Offset)
  | second_trial_order(Offset)
  | disputed_ruling(entries.Kind)

// Returns the lines to add for a fault. All but the last would be fine by themselves.
fn Fault.lines(self, as_of: Int) -> List<Text> {
  day = date(as_of)
  match self {
    :future_event(days) => ["{date(as_of + 1 + days)} arraignment"]
    :future_ruling(days) => ["{day} motion filed: x", "{date(as_of + 1 + days)} motion decided: x"]
    :repeated_name(kind, days) => [
      "{day} {kind.began}: x y",
      "{date(as_of - days)} {kind.began}:x  y",
    ]
    :second_ruling(kind) => ["{day} {kind.began}", "{day} {kind.ended}", "{day} {kind.ended}"]
    :second_indictment => ["{day} information"]
    :ruling_before_filing(kind, days) => [
      "{day} {kind.began}: x",
      "{date(as_of - 1 - days)} {kind.ended}: x",
    ]
    :submitted_before_filing(days) => [
      "{day} motion filed: x",
      "{date(as_of - 1 - days)} motion submitted: x",
    ]
    :ruling_before_submission(days) => [
      "{date(as_of - 1 - days)} motion filed: x",
      "{day} motion submitted: x",
      "{date(as_of - 1)} motion decided: x",
    ]
    :misspelled_name(kind) => ["{day} {kind.began}: x", "{day} {kind.ended}: X"]
    :wrong_kind => ["{day} competency exam ordered: x", "{day} motion decided: x"]
    :unknown_event => ["{day} motion withdrawn: x"]
    :impossible_date => ["2027-02-29 arraignment"]
    :backward_continuance(days) => [
      "{day} continuance through {date(as_of - 1 - days)} with findings: x",
    ]
    :missing_findings => ["{day} continuance through {day} with findings"]
    :hidden_line => ["# a note\r{day} motion filed: x"]
    :disputed_ruling(kind) => ["{day} {kind.began}: x", "{day} disputed {kind.ended}: x"]
    :future_trial_order(days) => ["{date(as_of + 1)} trial set for {date(as_of + 1 + days)}"]
    :trial_before_order(days) => ["{date(-1)} trial set for {date(-2 - days)}"]
    :second_trial_order(days) => [
      "{date(-1)} trial set for {day}",
      "{date(-1)} trial set for {date(days)}",
    ]
  }
}

test "one fault anywhere in a docket gives its line, and no deadline" (
  case: Case,
  fault: Fault,
  gaps: [Offset; 3],
  has_cr_lf: Bool,
) {
  as_of = case.latest()
  var lines: List<Text> = ["# United States v. Doe", ""] + case.lines()

  // The new lines are scattered in order, and a second indictment comes after the first.
  var number = if fault is :second_indictment { 3 } else { 0 }
  for at, line in fault.lines(as_of) {
    number += 1 + gaps[at] % (lines.size - number + 1)
    lines.insert(number - 1, line)
  }

  ending = if has_cr_lf { "\r\n" } else { "\n" }
  with_docket(lines.join(ending), clipboard: :working, () => {
    outcome = run_command("docket --as-of {date(as_of)}")
    expect outcome.stderr.starts_with("speedy-trial: docket: line {number}: ")
    expect outcome.stderr.ends_with("\n{nothing_was_copied}")
    expect outcome.exit_code == 1 and outcome.stdout == "" and Exec.calls == []
    expect run_command("docket --brief --as-of {date(as_of)}") == outcome and Exec.calls == []

    // It's just that line that was wrong.
    lines.remove(number - 1)
    write_file("docket", lines.join(ending))
    expect run_command("docket --as-of {date(as_of)}").exit_code == 0
  })
}
