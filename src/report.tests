// Generated dockets go from text to report, and are compared with the slow count in cases.tests.
import ./cases { Case, Offset, SmallLimit, date }
import ./docket { Docket }
import ./entries

fn shortened(line: Str) -> Text {
  words = line.words().list()
  if words[2] == "excluded:" { "{words[0]} x" } else { "{words[0]} {words[3]}" }
}

test "the report agrees with a slow count" (
  case: Case,
  limit: SmallLimit,
  quiet_days: Offset,
  is_reversed: Bool,
) {
  today = case.latest() + quiet_days
  text = (if is_reversed { case.lines().reversed() } else { case.lines() }).join("\n") + "\n"
  clock = TrialClock(Docket(entries.parse(text), date(today).day_number()), limit)
  var bytes = List<u8>()
  write(clock, piece => bytes.extend(piece))
  report = bytes.utf8_lossy()

  (top, some(rows)) = report.cut_text("\nLedger\n") else panic("there's no ledger")
  expected = case.expected_ledger(limit, today)
  expect rows.lines().map(line => shortened(line)) == expected

  written = case.expected_deadline(limit, today)
  expect top.lines()[0].ends_with(written)

  open = case.items.count(item => item.is_open())
  expect top.count("still open") == open
  expect for_filing(clock.deadline) == if open > 0 { "{written} (provisional)" } else { written }
  expect report.count("PROVISIONAL deadline") == if open > 0 { 2 } else { 0 }
  expect report.lower_ascii().contains("final") == (open == 0)

  // The merged periods' own totals add up to the ledger's.
  totals = top.lines().filter(line => line.starts_with("  ") and line.ends_with(" excluded"))
  expect totals.sum(line => line.words().get(3)?.to_int() else panic("it's a number"))
    == expected.size - limit
}
