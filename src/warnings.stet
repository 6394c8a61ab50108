// What the lawyer should look at before relying on the deadline.
import ./calendar { Day, iso }
import ./continuances { is_first_around }
import ./docket { Docket }
import ./entries { Entry, Event, Subject }
import ./statute { Exclusion, advisement_days, excludes, has_appeared_by, is_unfinished }
import ./trial_clock { TrialClock }

const longest_likely_days = 365  // A longer period may have a mistyped year.

pub fn list(clock: TrialClock) -> List<Text> {
  // Each line that makes the deadline provisional is pointed out.
  claim names_each_open_matter(result, clock)
  claim names_each_line_to_come(result, clock)

  // So is each line that excludes more than 365 days in a row.
  claim names_each_long_period(result, clock)

  // So is each line but the indictment on whose day the client hadn't yet appeared.
  claim names_each_early_line(result, clock.docket)

  // So is each continuance that lies within another, along with the first such other.
  claim names_each_inner_continuance(result, clock.docket.entries)

  // A trial date that has passed comes last.
  claim if clock.trial is some(trial) and trial.day < clock.docket.as_of {
    result.last() == has_passed(trial.line)
  }

  // This is the report's order. Each group is in order of line, even if it mixes several kinds.
  var found = lines_to_come(clock)
  found += long_periods(clock)
  found += early_lines(clock.docket)
  found += inner_continuances(clock.docket.entries)
  found += open_periods(clock)
  found += long_advisements_and_late_periods(clock)
  found += missing_findings_and_ignored_text(clock.docket.entries)
  found += weekend_deadline(clock)
  found += passed_trial(clock)
  found
}

spec fn names_each_open_matter(warnings: [Text], clock: TrialClock) -> Bool {
  every entry in clock.docket.entries {
    if is_unfinished(clock.docket, entry) and entry.event is :began(subject) {
      any last: Day { warnings.has(still_open(entry.line, subject, last)) }
    }
  }
}

spec fn names_each_line_to_come(warnings: [Text], clock: TrialClock) -> Bool {
  every entry in clock.docket.entries {
    if entry.day > clock.today { warnings.has(still_to_come(entry)) }
  }
}

spec fn names_each_long_period(warnings: [Text], clock: TrialClock) -> Bool {
  every entry in clock.docket.entries {
    every day: Int {
      if excludes(clock.docket, entry, day) and excludes(clock.docket, entry, day + 365) {
        any warning in warnings { warning.starts_with("Line {entry.line}: this period is ") }
      }
    }
  }
}

spec fn names_each_early_line(warnings: [Text], docket: Docket) -> Bool {
  every entry in docket.entries {
    if entry.event is not :indictment and not has_appeared_by(docket, entry.day) {
      warnings.has(before_appearance(entry))
    }
  }
}

spec fn names_each_inner_continuance(warnings: [Text], listed: [Entry]) -> Bool {
  every at, inner in listed {
    every other, outer in listed {
      if is_first_around(listed, at, other) { warnings.has(still_stands(inner.line, outer.line)) }
    }
  }
}

// Each group below is followed by the functions that word it, which all return a whole warning.
fn on_line(line: Int, message: Str) -> Text { "Line {line}: {message}" }

fn lines_to_come(clock: TrialClock) -> List<Text> {
  claim names_each_line_to_come(result, clock)

  clock.docket.entries.filter(entry => entry.day > clock.today).map(entry => still_to_come(entry))
}

fn still_to_come(entry: Entry) -> Text {
  on_line(entry.line, "{iso(entry.day)} is still to come, so the deadline is provisional.")
}

fn long_periods(clock: TrialClock) -> List<Text> {
  claim names_each_long_period(result, clock)

  clock.exclusions.filter_map(exclusion => too_long(exclusion))
}

fn too_long(exclusion: Exclusion) -> Text? {
  days = exclusion.period.last - exclusion.period.first + 1
  if days <= longest_likely_days { return none }
  on_line(exclusion.entry.line, "this period is {days.with_commas()} days long. Check its dates.")
}

// Such a line may have a mistyped year, or show that an earlier appearance was left out.
fn early_lines(docket: Docket) -> List<Text> {
  claim names_each_early_line(result, docket)

  appeared = statute.first_appearance(docket) else panic("the clock has started")
  early = docket.entries.filter(entry => entry.day < appeared and entry.event is not :indictment)
  early.map(entry => before_appearance(entry))
}

fn before_appearance(entry: Entry) -> Text {
  on_line(
    entry.line,
    "{iso(entry.day)} is before your client's first appearance. Check its year, or enter the earlier appearance.",
  )
}

fn inner_continuances(listed: [Entry]) -> List<Text> {
  claim names_each_inner_continuance(result, listed)

  around = continuances.first_around_each(listed)
  var found = List<Text>()
  for at, inner in listed {
    invariant every done in 0..at {
      if around[done] is some(outer) {
        found.has(still_stands(listed[done].line, listed[outer].line))
      }
    }

    if around[at] is some(outer) { found.push(still_stands(inner.line, listed[outer].line)) }
  }

  found
}

fn still_stands(inner: Int, outer: Int) -> Text {
  on_line(
    inner,
    "this continuance lies within that of line {outer}, which still stands. To shorten, undo or dispute that one, edit line {outer}.",
  )
}

fn open_periods(clock: TrialClock) -> List<Text> {
  claim names_each_open_matter(result, clock)

  clock.exclusions.filter_map(one => {
    :began(subject) = one.entry.event else return none
    if one.is_open { still_open(one.entry.line, subject, one.period.last) } else { none }
  })
}

fn still_open(line: Int, subject: Subject, last: Day) -> Text {
  state = match subject.kind {
    :motion | :competency => "is undecided"
    :codefendant => "hasn't ended"
  }

  on_line(
    line,
    "{subject.label()} {state}, so its period is still open. It's excluded through {iso(last)} for now.",
  )
}

fn long_advisements_and_late_periods(clock: TrialClock) -> List<Text> {
  var found = List<Text>()
  for exclusion in clock.exclusions {
    if long_advisement(clock.docket, exclusion) is some(warning) { found.push(warning) }
    if after_deadline(exclusion, clock.deadline.day) is some(warning) { found.push(warning) }
  }

  found
}

fn long_advisement(docket: Docket, exclusion: Exclusion) -> Text? {
  :began(subject) = exclusion.entry.event else return none
  if subject.kind is not :motion { return none }
  (line, first, last) = (exclusion.entry.line, exclusion.period.first, exclusion.period.last)

  // Leaving this line out can only make the deadline later, which is the costly mistake.
  if docket.day_of(:submitted(subject)) is none {
    if last - first <= advisement_days { return none }
    return on_line(
      line,
      "{subject.label()} has no \"motion submitted\" line. If it was under advisement for over {advisement_days} days, too much is excluded.",
    )
  }

  pending_through = docket.day_of(:ended(subject)) else docket.as_of
  if pending_through == last { return none }
  on_line(
    line,
    "{subject.label()} excludes nothing after {iso(last)}, its {advisement_days}th day under advisement.",
  )
}

fn after_deadline(exclusion: Exclusion, deadline: Day) -> Text? {
  if exclusion.period.first <= deadline { return none }
  on_line(exclusion.entry.line, "this period begins after the deadline, and doesn't move it.")
}

fn missing_findings_and_ignored_text(listed: [Entry]) -> List<Text> {
  listed.filter_map(entry => missing_findings(entry) else ignored_text(entry))
}

fn missing_findings(entry: Entry) -> Text? {
  :continuance(order) = entry.event else return none
  if order.findings is not none { return none }
  on_line(entry.line, "this continuance has no findings, so it excludes nothing.")
}

// The text may name a codefendant or a superseding indictment, and the line moves the clock anyway.
fn ignored_text(entry: Entry) -> Text? {
  if entry.remark.is_blank() { return none }
  meaning = try unnamed_event(entry.event)
  on_line(
    entry.line,
    "\"{entry.remark}\" is ignored, and this line is taken as your client's {meaning}.",
  )
}

// Returns none for an event that's expected to have text after its colon.
table unnamed_event(event: Event) -> Str? {
  :indictment  => "indictment or information"
  :appearance  => "first appearance"
  :arraignment => "arraignment"
  :began(_) or :submitted(_) or :ended(_) or :continuance(_) or :trial_set(_) => none
}

fn weekend_deadline(clock: TrialClock) -> List<Text> {
  if not calendar.is_weekend(clock.deadline.day) { return [] }
  ["The deadline is on a weekend, and hasn't been moved. See Fed. R. Crim. P. 45(a)."]
}

fn passed_trial(clock: TrialClock) -> List<Text> {
  trial = clock.trial else return []
  if trial.day < clock.docket.as_of { [has_passed(trial.line)] } else { [] }
}

fn has_passed(line: Int) -> Text {
  on_line(line, "this trial date has passed. If trial didn't begin then, enter the new date.")
}
