// Generated dockets go from text to report, and are compared with the slow count in cases.tests.
import ./cases { Case, Offset, SmallLimit, date }
import ./clipboard
import ./docket { Docket }
import ./entries
import ./samples

fn shortened(line: Str) -> Text {
  words = line.words().list()
  if words[2] == "excluded:" { "{words[0]} x" } else { "{words[0]} {words[3]}" }
}

fn in_days(count: Int) -> Text {
  if count == 1 { "1 day" } else { "{count} days" }
}

// The count is made on the as-of day, so no line is still to come.
fn count_of(docket: Str, as_of: Int, limit: SmallLimit) -> TrialClock {
  day = date(as_of).day_number()
  TrialClock(Docket(entries.parse(docket), day), limit, today: day)
}

fn report_of(clock: TrialClock) -> Text {
  var bytes = List<u8>()
  write(clock, copy_failed: false, piece => bytes.extend(piece))
  bytes.utf8_lossy()
}

test "the report agrees with a slow count" (
  case: Case,
  limit: SmallLimit,
  quiet_days: Offset,
  is_reversed: Bool,
) {
  as_of = case.latest() + quiet_days
  text = (if is_reversed { case.lines().reversed() } else { case.lines() }).join("\n") + "\n"
  clock = count_of(text, as_of, limit)
  report = report_of(clock)

  (top, some(rows)) = report.cut_text("\nLedger\n") else panic("there's no ledger")
  deadline = case.deadline(limit, as_of)
  expected = case.expected_ledger(max(deadline, case.trial() else deadline), as_of)
  expect rows.lines().map(line => shortened(line)) == expected

  written = case.expected_deadline(limit, as_of)
  expect top.lines()[0].ends_with(written)

  open = case.items.count(item => item.is_open())
  expect top.count("still open") == open
  expect clipboard.text(clock.deadline, is_brief: false)
    == if open > 0 { "{written} (provisional)" } else { written }
  expect report.count("PROVISIONAL deadline") == if open > 0 { 2 } else { 0 }
  expect report.lower_ascii().contains("final") == (open == 0)

  // The merged periods' own totals add up to the ledger's.
  totals = top.lines().filter(line => line.starts_with("  ") and line.ends_with(" excluded"))
  expect totals.sum(line => line.words().get(3)?.to_int() else panic("it's a number"))
    == expected.count(line => line.ends_with("x"))

  // The overview's figures are the ledger's.
  start = case.start()
  expect top.lines()[1]
    == "The clock started on {date(start)}. To the deadline: {in_days(limit)} counted, {deadline - start - limit} excluded."

  late = as_of - deadline
  used = expected.first_items(as_of - start).count(line => not line.ends_with("x"))
  standing = if late > 0 {
    "the limit was reached {in_days(late)} ago"
  } else {
    "{in_days(used)} counted, {limit - used} left"
  }

  expect top.lines()[2] == "As of {date(as_of)}: {standing}."

  stop = if open > 0 { " (provisional)." } else { "." }
  expect top.lines()[3] == match (case.trial(), case.expected_verdict(limit, as_of)) {
    (some(trial), some(verdict)) => "Trial is set for {date(trial)}, with {in_days(case.counted_through(trial, as_of))} counted: {verdict}{stop}"
    else => ""
  }

  has_passed = case.trial() is some(trial) and trial < as_of
  expect top.count("this trial date has passed") == if has_passed { 1 } else { 0 }

  // Each mark is on its own day's row, and on no other.
  for at, row in rows.lines() {
    day = start + 1 + at
    var marks = List<Str>()
    if day == as_of { marks.push("as of this day") }
    if day == case.trial() { marks.push("trial") }
    if day == deadline {
      marks.push(if open > 0 { "PROVISIONAL deadline" } else { "deadline" })
    }

    expect row.split_text("  <- ").list()[1..] == marks
  }

  expect rows.ends_with("\n")

  // The periods are listed by date. They and the ledger give every ground for excluding a day.
  listed = top.lines().filter(line => line.contains("  line ")).map(line => line.words().list())
  expect listed.map(words => words[0]).is_sorted()
  for at, row in rows.lines() {
    grounds = case.grounds(start + 1 + at, as_of)
    day = "{date(start + 1 + at)}"
    expect listed.count(words => words[0] <= day <= words[2]) == grounds
    expect row.count("excluded: ") + row.count("; ") == grounds
    expect row.count(" (disputed)") == case.disputed_grounds(start + 1 + at, as_of)
  }
}

test "a disputed period's label says so after \"(open)\", and before any findings" {
  listed = period_list(samples.clock_of([
    "2026-03-02 indictment",
    "2026-03-02 first appearance",
    "2026-04-01 disputed continuance through 2026-04-30 with findings: crowded calendar",
    "2026-05-01 disputed motion filed: sever",
  ]))

  expect listed.lines()[1..] == [
    "  2026-04-01 to 2026-04-30  line 3, continuance of 2026-04-01 (disputed): crowded calendar",
    "  2026-05-01 to 2026-06-01  line 4, motion \"sever\" (open) (disputed)",
  ]
}

test "each count without disputed periods is the slow count of a docket that never had them" (
  case: Case,
  limit: SmallLimit,
  quiet_days: Offset,
) {
  as_of = case.latest() + quiet_days
  lines = case.lines()
  clock = count_of(lines.join("\n"), as_of, limit)

  // The disputed lines are in the same order as their items.
  var disputed = List<Int>(), falling = List<(Text, List<Int>)>()
  for at in 0..case.items.size {
    if case.is_disputed(at) { disputed.push(at) }
  }

  for at, line in lines {
    if line.contains("disputed") { falling.push(("Line {at + 1}", [disputed[falling.size]])) }
  }

  if disputed.size > 1 { falling.push(("All", disputed)) }

  var expected = if disputed.is_empty() { "" } else { "\nIf disputed periods fall\n" }
  for (name, fallen) in falling {
    rest = case.without(fallen)
    expected += "  {name}: deadline {date(rest.deadline(limit, as_of))}"
    if rest.expected_verdict(limit, as_of) is some(verdict) { expected += ", trial {verdict}" }
    expected += if case.items.any(item => item.is_open()) { " (provisional).\n" } else { ".\n" }
  }

  report = report_of(clock)
  expect report.contains("{expected}\nExcludable periods\n")
  expect report.count("If disputed periods fall") == min(disputed.size, 1)
}
