// What the lawyer should look at before relying on the deadline.
import ./calendar { iso }
import ./continuances { is_first_around }
import ./docket { Docket, Trial }
import ./entries { Entry, Event, Subject }
import ./statute { Exclusion, advisement_days, excludes, has_appeared_by, is_unfinished }
import ./trial_clock { TrialClock }

const longest_likely_days = 365  // A longer period may have a mistyped year.

pub fn list(clock: TrialClock) -> List<Text> {
  // Each line that makes the deadline provisional is pointed out.
  claim names_each_open_matter(result, clock)
  claim names_each_line_to_come(result, clock)

  // So is each line that excludes more than 365 days in a row.
  claim names_each_long_period(result, clock)

  // So is each line but the indictment on whose day the client hadn't yet appeared.
  claim names_each_early_line(result, clock.docket)

  // So is each continuance that lies within another, along with the first such other.
  claim names_each_inner_continuance(result, clock.docket.entries)

  // A trial date that has passed comes last.
  claim if clock.trial is some(trial) and trial.day < clock.docket.as_of {
    result.last() == has_passed(trial)
  }

  var found = lines_to_come(clock)
  found += long_periods(clock)
  found += early_lines(clock.docket)
  found += inner_continuances(clock.docket.entries)
  found += notes_on_count(clock)
  if clock.trial is some(trial) and trial.day < clock.docket.as_of { found.push(has_passed(trial)) }
  found
}

spec fn names_each_open_matter(warnings: [Text], clock: TrialClock) -> Bool {
  every entry in clock.docket.entries {
    if is_unfinished(clock.docket, entry) and entry.event is :began(subject) {
      any warning in warnings { warning.starts_with(still_open(entry.line, subject)) }
    }
  }
}

spec fn names_each_line_to_come(warnings: [Text], clock: TrialClock) -> Bool {
  every entry in clock.docket.entries {
    if entry.day > clock.today { warnings.has(still_to_come(entry)) }
  }
}

spec fn names_each_long_period(warnings: [Text], clock: TrialClock) -> Bool {
  every entry in clock.docket.entries {
    every day: Int {
      if excludes(clock.docket, entry, day) and excludes(clock.docket, entry, day + 365) {
        any warning in warnings { warning.starts_with("Line {entry.line}: this period is ") }
      }
    }
  }
}

spec fn names_each_early_line(warnings: [Text], docket: Docket) -> Bool {
  every entry in docket.entries {
    if entry.event is not :indictment and not has_appeared_by(docket, entry.day) {
      warnings.has(before_appearance(entry))
    }
  }
}

spec fn names_each_inner_continuance(warnings: [Text], listed: [Entry]) -> Bool {
  every at, inner in listed {
    every other, outer in listed {
      if is_first_around(listed, at, other) { warnings.has(still_stands(inner.line, outer.line)) }
    }
  }
}

fn lines_to_come(clock: TrialClock) -> List<Text> {
  claim names_each_line_to_come(result, clock)

  clock.docket.entries.filter(entry => entry.day > clock.today).map(entry => still_to_come(entry))
}

fn still_to_come(entry: Entry) -> Text {
  "Line {entry.line}: {iso(entry.day)} is still to come, so the deadline is provisional."
}

fn has_passed(trial: Trial) -> Text {
  "Line {trial.line}: this trial date has passed. If trial didn't begin then, enter the new date."
}

fn long_periods(clock: TrialClock) -> List<Text> {
  claim names_each_long_period(result, clock)

  clock.exclusions.filter_map(exclusion => length_warning(exclusion))
}

fn length_warning(exclusion: Exclusion) -> Text? {
  days = exclusion.period.last - exclusion.period.first + 1
  if days <= longest_likely_days { return none }
  "Line {exclusion.entry.line}: this period is {days.with_commas()} days long. Check its dates."
}

// Such a line may have a mistyped year, or show that an earlier appearance was left out.
fn early_lines(docket: Docket) -> List<Text> {
  claim names_each_early_line(result, docket)

  appeared = statute.first_appearance(docket) else panic("the clock has started")
  early = docket.entries.filter(entry => entry.day < appeared and entry.event is not :indictment)
  early.map(entry => before_appearance(entry))
}

fn before_appearance(entry: Entry) -> Text {
  "Line {entry.line}: {iso(entry.day)} is before your client's first appearance. Check its year, or enter the earlier appearance."
}

fn inner_continuances(listed: [Entry]) -> List<Text> {
  claim names_each_inner_continuance(result, listed)

  around = continuances.first_around_each(listed)
  var found = List<Text>()
  for at, inner in listed {
    invariant every done in 0..at {
      if around[done] is some(outer) {
        found.has(still_stands(listed[done].line, listed[outer].line))
      }
    }

    if around[at] is some(outer) { found.push(still_stands(inner.line, listed[outer].line)) }
  }

  found
}

fn still_stands(inner: Int, outer: Int) -> Text {
  "Line {inner}: this continuance lies within that of line {outer}, which still stands. To shorten, undo or dispute that one, edit line {outer}."
}

// Open periods come first, since they make a deadline provisional.
fn notes_on_count(clock: TrialClock) -> List<Text> {
  claim names_each_open_matter(result, clock)

  var found = List<Text>()
  for at, exclusion in clock.exclusions {
    invariant every one in clock.exclusions[..at] {
      if one.is_open and one.entry.event is :began(subject) {
        any warning in found { warning.starts_with(still_open(one.entry.line, subject)) }
      }
    }

    if exclusion.is_open and exclusion.entry.event is :began(subject) {
      found.push(
        "{still_open(exclusion.entry.line, subject)}. It's excluded through {iso(exclusion.period.last)} for now."
      )
    }
  }

  for exclusion in clock.exclusions {
    line = exclusion.entry.line
    if advisement_note(clock, exclusion) is some(note) { found.push("Line {line}: {note}.") }
    if exclusion.period.first > clock.deadline.day {
      found.push("Line {line}: this period begins after the deadline, and doesn't move it.")
    }
  }

  for entry in clock.docket.entries {
    if entry.event is :continuance(order) and order.findings is none {
      found.push("Line {entry.line}: this continuance has no findings, so it excludes nothing.")
    }

    if remark_note(entry) is some(note) { found.push("Line {entry.line}: {note}.") }
  }

  if calendar.is_weekend(clock.deadline.day) {
    found.push("The deadline is on a weekend, and hasn't been moved. See Fed. R. Crim. P. 45(a).")
  }

  found
}

fn still_open(line: Int, subject: Subject) -> Text {
  state = match subject.kind {
    :motion | :competency => "is undecided"
    :codefendant => "hasn't ended"
  }

  "Line {line}: {subject.label()} {state}, so its period is still open"
}

fn advisement_note(clock: TrialClock, exclusion: Exclusion) -> Text? {
  :began(subject) = exclusion.entry.event else return none
  if subject.kind is not :motion { return none }
  (first, last) = (exclusion.period.first, exclusion.period.last)

  // Leaving this line out can only make the deadline later, which is the costly mistake.
  if clock.docket.day_of(:submitted(subject)) is none {
    if last - first <= advisement_days { return none }
    return "{subject.label()} has no \"motion submitted\" line. If it was under advisement for over {advisement_days} days, too much is excluded"
  }

  pending_through = clock.docket.day_of(:ended(subject)) else clock.docket.as_of
  if pending_through == last { return none }
  "{subject.label()} excludes nothing after {iso(last)}, its {advisement_days}th day under advisement"
}

// The text may name a codefendant or a superseding indictment, and the line moves the clock anyway.
fn remark_note(entry: Entry) -> Text? {
  if entry.remark.is_blank() { return none }
  meaning = try unnamed_event(entry.event)
  "\"{entry.remark}\" is ignored, and this line is taken as your client's {meaning}"
}

// Returns none for an event that's expected to have text after its colon.
table unnamed_event(event: Event) -> Str? {
  :indictment  => "indictment or information"
  :appearance  => "first appearance"
  :arraignment => "arraignment"
  :began(_) or :submitted(_) or :ended(_) or :continuance(_) or :trial_set(_) => none
}
