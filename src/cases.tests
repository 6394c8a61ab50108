// Valid dockets to generate, and a slow count that shares no code with the real one. Days here are
// offsets from January 1, 2028, so most cases cross a leap day.
import time { Date }

pub type Offset = Int where 0 <= it <= 60
pub type SmallLimit = Int where 1 <= it <= 90
pub type Nearby = Int where -1 <= it <= 1

// A `length` of none means that the docket doesn't end it.
pub type Item =
  | motion(filed: Offset, briefing: Offset?, length: Offset?)
  | exam(ordered: Offset, length: Offset?)
  | delay(began: Offset, length: Offset?)
  | continuance(ordered: Offset, wait: Offset, length: Offset, has_findings: Bool)

pub type Wait = Int where 0 <= it <= 180

pub data Case {
  indicted: Offset,
  appeared: Offset,
  arraigned: Offset,
  items: List<Item>,
  objections: List<Bool>,           // whether the item at each position is disputed, if it can be
  trial_orders: Map<Offset, Wait>,  // each order's day, and how long after it the trial is
}

pub fn date(offset: Int) -> Date {
  Date { year: 2028, month: 1, day: 1 }.plus_days(offset) else panic("offsets are small")
}

pub fn Case.is_disputed(self, at: Int) -> Bool {
  @objections.get(at) == true and @items[at] is not :continuance(_, _, _, false)
}

pub fn Case.events(self) -> List<(Int, Text)> {
  var events = List<(Int, Text)>()
  events.push((@indicted, "indictment"))
  events.push((@appeared, "first appearance"))
  events.push((@arraigned, "arraignment"))
  for name, item in @items {
    mark = if @is_disputed(name) { "disputed " } else { "" }
    match item {
      :motion(filed, briefing, length) => {
        events.push((filed, "{mark}motion filed: {name}"))
        if briefing is some(n) { events.push((filed + n, "motion submitted: {name}")) }
        if length is some(n) {
          events.push((filed + (briefing else 0) + n, "motion decided: {name}"))
        }
      }
      :exam(ordered, length) => {
        events.push((ordered, "{mark}competency exam ordered: {name}"))
        if length is some(n) { events.push((ordered + n, "competency decided: {name}")) }
      }
      :delay(began, length) => {
        events.push((began, "{mark}codefendant delay began: {name}"))
        if length is some(n) { events.push((began + n, "codefendant delay ended: {name}")) }
      }
      :continuance(ordered, wait, length, has_findings) => {
        findings = if has_findings { "with findings: x" } else { "without findings" }
        events.push(
          (
            ordered,
            "{mark}continuance from {date(ordered + wait)} through {date(ordered + wait + length)} {findings}",
          )
        )
      }
    }
  }

  for ordered, wait in @trial_orders {
    events.push((ordered, "trial set for {date(ordered + wait)}"))
  }

  events
}

// The day of the latest event.
pub fn Case.latest(self) -> Int {
  @events().map(event => event.0).max() else panic("there's an indictment")
}

pub fn Case.lines(self) -> List<Text> { @events().map(((day, event)) => "{date(day)} {event}") }

pub fn Item.is_open(self) -> Bool {
  self is :motion(_, _, none) | :exam(_, none) | :delay(_, none)
}

fn Item.stops_clock(self, day: Int, as_of: Int) -> Bool {
  if @is_open() and day > as_of { return false }
  match self {
    :motion(filed, none, length) | :exam(filed, length) | :delay(filed, length) =>
      day >= filed and (length is none or (length is some(n) and day <= filed + n))
    :motion(filed, some(briefing), length) =>
      filed <= day <= filed + briefing + min(length else 30, 30)
    :continuance(ordered, wait, length, has_findings) =>
      has_findings and 0 <= day - ordered - wait <= length
  }
}

pub fn Case.start(self) -> Int { max(@indicted, min(@appeared, @arraigned)) }

// How many things on the docket exclude this day.
pub fn Case.grounds(self, day: Int, as_of: Int) -> Int {
  @items.count(item => item.stops_clock(day, as_of)) + if day == @arraigned { 1 } else { 0 }
}

pub fn Case.disputed_grounds(self, day: Int, as_of: Int) -> Int {
  var found = 0
  for at, item in @items {
    if @is_disputed(at) and item.stops_clock(day, as_of) { found += 1 }
  }

  found
}

pub fn Case.trial(self) -> Int? {
  ordered = try @trial_orders.keys().max()
  ordered + try @trial_orders.get(ordered)
}

pub fn Case.deadline(self, limit: Int, as_of: Int) -> Int {
  var day = @start(), counted = 0
  while counted < limit {
    day += 1
    if @grounds(day, as_of) == 0 { counted += 1 }
  }

  day
}

// Each line of the ledger through `last`, as its date and either its count or "x".
pub fn Case.expected_ledger(self, last: Int, as_of: Int) -> List<Text> {
  var lines = List<Text>(), counted = 0
  for day in @start() + 1..last + 1 {
    is_stopped = @grounds(day, as_of) > 0
    if not is_stopped { counted += 1 }
    lines.push(if is_stopped { "{date(day)} x" } else { "{date(day)} {counted}" })
  }

  lines
}

pub fn Case.counted_through(self, last: Int, as_of: Int) -> Int {
  @expected_ledger(last, as_of).count(line => not line.ends_with("x"))
}

pub fn Case.expected_deadline(self, limit: Int, as_of: Int) -> Text {
  last = date(@deadline(limit, as_of))
  "{time.month_names[last.month - 1]} {last.day}, {last.year}"
}

// Returns none if no trial is set.
pub fn Case.expected_verdict(self, limit: Int, as_of: Int) -> Text? {
  spare = limit - @counted_through(try @trial(), as_of)
  if spare >= 0 { "in time, {spare} to spare" } else { "LATE by {-spare}" }
}

// The case as it would be if the items at these positions had never happened.
pub fn Case.without(self, fallen: [Int]) -> Case {
  var items = List<Item>()
  for at, item in @items {
    if not fallen.has(at) { items.push(item) }
  }

  Case { ..self, items, objections: [] }
}
