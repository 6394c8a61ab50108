// Generated dockets go from text to report, and are compared with a slow count that shares no code
// with the real one. Days here are offsets from January 1, 2028, so most cases cross a leap day.
import time { Date }
import ./docket { Docket }
import ./entries

type Offset = Int where 0 <= it <= 60
type SmallLimit = Int where 1 <= it <= 90

// A `length` of none means that the docket doesn't end it.
type Item =
  | motion(filed: Offset, briefing: Offset?, length: Offset?)
  | exam(ordered: Offset, length: Offset?)
  | delay(began: Offset, length: Offset?)
  | continuance(ordered: Offset, wait: Offset, length: Offset, has_findings: Bool)

data Case { indicted: Offset, appeared: Offset, arraigned: Offset, items: List<Item> }

fn date(offset: Int) -> Date {
  Date { year: 2028, month: 1, day: 1 }.plus_days(offset) else panic("offsets are small")
}

fn Case.events(self) -> List<(Int, Text)> {
  var events = List<(Int, Text)>()
  events.push((@indicted, "indictment"))
  events.push((@appeared, "first appearance"))
  events.push((@arraigned, "arraignment"))
  for name, item in @items {
    match item {
      :motion(filed, briefing, length) => {
        events.push((filed, "motion filed: {name}"))
        if briefing is some(n) { events.push((filed + n, "motion submitted: {name}")) }
        if length is some(n) {
          events.push((filed + (briefing else 0) + n, "motion decided: {name}"))
        }
      }
      :exam(ordered, length) => {
        events.push((ordered, "competency exam ordered: {name}"))
        if length is some(n) { events.push((ordered + n, "competency decided: {name}")) }
      }
      :delay(began, length) => {
        events.push((began, "codefendant delay began: {name}"))
        if length is some(n) { events.push((began + n, "codefendant delay ended: {name}")) }
      }
      :continuance(ordered, wait, length, has_findings) => {
        findings = if has_findings { "with findings: x" } else { "without findings" }
        events.push(
          (
            ordered,
            "continuance from {date(ordered + wait)} through {date(ordered + wait + length)} {findings}",
          )
        )
      }
    }
  }

  events
}

fn Item.is_open(self) -> Bool {
  self is :motion(_, _, none) | :exam(_, none) | :delay(_, none)
}

fn Item.stops_clock(self, day: Int, today: Int) -> Bool {
  if @is_open() and day > today { return false }
  match self {
    :motion(filed, none, length) | :exam(filed, length) | :delay(filed, length) =>
      day >= filed and (length is none or (length is some(n) and day <= filed + n))
    :motion(filed, some(briefing), length) =>
      filed <= day <= filed + briefing + min(length else 30, 30)
    :continuance(ordered, wait, length, has_findings) =>
      has_findings and 0 <= day - ordered - wait <= length
  }
}

// Each line of the ledger, as its date and either its count or "x".
fn Case.expected_ledger(self, limit: Int, today: Int) -> List<Text> {
  var lines = List<Text>(), day = max(@indicted, min(@appeared, @arraigned)) + 1, counted = 0
  while counted < limit {
    is_stopped = day == @arraigned or @items.any(item => item.stops_clock(day, today))
    if not is_stopped { counted += 1 }
    lines.push(if is_stopped { "{date(day)} x" } else { "{date(day)} {counted}" })
    day += 1
  }

  lines
}

fn shortened(line: Str) -> Text {
  words = line.words().list()
  if words[2] == "excluded:" { "{words[0]} x" } else { "{words[0]} {words[3]}" }
}

test "the report agrees with a slow count" (
  case: Case,
  limit: SmallLimit,
  quiet_days: Offset,
  is_reversed: Bool,
) {
  events = if is_reversed { case.events().reversed() } else { case.events() }
  today = (events.map(event => event.0).max() else panic("there's an indictment")) + quiet_days
  text = events.map(((day, event)) => "{date(day)} {event}\n").join("")
  clock = TrialClock(Docket(entries.parse(text), date(today).day_number()), limit)
  var bytes = List<u8>()
  write(clock, piece => bytes.extend(piece))
  report = bytes.utf8_lossy()

  (top, some(rows)) = report.cut_text("\nLedger\n") else panic("there's no ledger")
  expected = case.expected_ledger(limit, today)
  expect rows.lines().map(line => shortened(line)) == expected

  last = Date.parse(expected[expected.size - 1].first_bytes(10)) else panic("it's a date")
  written = "{time.month_names[last.month - 1]} {last.day}, {last.year}"
  expect top.lines()[0].ends_with(written)

  open = case.items.count(item => item.is_open())
  expect top.count("still open") == open
  expect for_filing(clock.deadline) == if open > 0 { "{written} (provisional)" } else { written }
  expect report.count("PROVISIONAL deadline") == if open > 0 { 2 } else { 0 }
  expect report.lower_ascii().contains("final") == (open == 0)

  // The merged periods' own totals add up to the ledger's.
  totals = top.lines().filter(line => line.starts_with("  ") and line.ends_with(" excluded"))
  expect totals.sum(line => line.words().get(3)?.to_int() else panic("it's a number"))
    == expected.size - limit
}
