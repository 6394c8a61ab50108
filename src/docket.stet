// A docket whose entries agree with each other. Their order in the file doesn't matter.
import ./calendar { Day }
import ./entries { Entry, Event, Mistake, Subject }

pub type Docket {
  pub readonly entries: List<Entry>,
  pub readonly as_of: Day,  // The docket is taken to be complete through this day.
  by_event: Map<Event, Entry>,
}
  claim is_index_of(@by_event, @entries)
  claim every at in 0..@entries.size { not is_at_fault(@entries, at, @as_of) }

spec fn is_index_of(by_event: Map<Event, Entry>, listed: [Entry]) -> Bool {
  (every entry in listed { by_event.has(entry.event) })
    and every event, entry in by_event { entry.event == event and listed.has(entry) }
}

// Whether the entry at this position is a reason to refuse the docket.
spec fn is_at_fault(listed: [Entry], at: Int, as_of: Int) -> Bool {
  listed.get(at) is some(entry)
    and (entry.day > as_of or is_repeat(listed, at) or is_out_of_turn(listed, entry))
}

spec fn is_repeat(listed: [Entry], at: Int) -> Bool {
  listed.get(at) is some(entry) and any earlier in 0..at { repeats(entry, listed[earlier]) }
}

// Only appearances, continuances and trial orders of different dates can be on the docket twice.
spec fn repeats(entry: Entry, earlier: Entry) -> Bool {
  match entry.event {
    :appearance | :arraignment | :continuance(_) => false
    :trial_set(_) => earlier.event is :trial_set(_) and earlier.day == entry.day
    else => earlier.event == entry.event
  }
}

// A matter can't be submitted or end without beginning, or before it began or was submitted.
spec fn is_out_of_turn(listed: [Entry], entry: Entry) -> Bool {
  entry.event is :submitted(subject) | :ended(subject)
    and ((every other in listed { other.event != :began(subject) }) or any other in listed {
      (other.event == :began(subject) or other.event == :submitted(subject))
        and other.day > entry.day
    })
}

pub fn Docket.new(listed: [Entry], as_of: Day) -> Docket {
  // A docket is refused exactly when an entry is at fault, and by the line of such an entry.
  claim fails == any at in 0..listed.size { is_at_fault(listed, at, as_of) }
  claim if fails Mistake(mistake) {
    any at, entry in listed {
      is_at_fault(listed, at, as_of) and mistake.line == entry.line
    }
  }

  claim if succeeds { result.entries == listed and result.as_of == as_of }

  var by_event = Map<Event, Entry>(), trial_order_lines = Map<Day, Int>()
  for at, entry in listed {
    invariant is_index_of(by_event, listed[..at])
    invariant every done in 0..at { not is_repeat(listed, done) }
    invariant every day: Day {
      trial_order_lines.has(day) == any done in 0..at {
        listed[done].event is :trial_set(_) and listed[done].day == day
      }
    }

    check_repeat(entry, by_event, trial_order_lines)
    if entry.event is :trial_set(_) { trial_order_lines[entry.day] = entry.line }
    by_event[entry.event] = entry
  }

  prove every event, entry in by_event {
    every other in listed {
      if other.event == event and event is :began(_) | :submitted(_) { other == entry }
    }
  }

  for at, entry in listed {
    invariant every done in 0..at { not is_at_fault(listed, done, as_of) }

    prove is_at_fault(listed, at, as_of) == (entry.day > as_of or is_out_of_turn(listed, entry))
    check_has_happened(entry, as_of)
    check_in_turn(entry, by_event)
  }

  Docket { entries: listed, as_of, by_event }
}

// Returns the day of an event that can only happen once, or none if it hasn't happened.
pub fn Docket.day_of(self, event: Event) -> Day? {
  claim (result is none) == every entry in @entries { entry.event != event }
  claim if result is some(day) {
    any entry in @entries { entry.event == event and entry.day == day }
  }

  @by_event.get(event)?.day
}

// The day of the trial, and the line of the order that set it.
pub data Trial { line: Int, day: Day }

// Of several orders, the latest dated governs. Returns none if there's no order.
pub fn Docket.trial(self) -> Trial? {
  claim (result is none) == every entry in @entries { entry.event is not :trial_set(_) }
  claim if result is some(trial) {
    any order in @entries {
      order.line == trial.line
        and order.event == :trial_set(trial.day)
        and every other in @entries {
          if other.event is :trial_set(_) { other.day <= order.day }
        }
    }
  }

  orders = @entries.filter(entry => entry.event is :trial_set(_))
  latest = try orders.max_by(order => order.day)
  :trial_set(day) = latest.event else panic("these are all trial orders")
  Trial { line: latest.line, day }
}

// The rule on what may repeat. Both maps are of the lines before this one.
fn check_repeat(entry: Entry, by_event: Map<Event, Entry>, trial_order_lines: Map<Day, Int>) {
  match entry.event {
    :appearance | :arraignment | :continuance(_) => {}
    :trial_set(_) => check_first_of_its_date(entry, trial_order_lines)
    :indictment => check_first(entry, by_event, "Keep just the indictment that started the clock")
    :began(_) | :ended(_) =>
      check_first(entry, by_event, "Give each one its own name, after a colon")
    :submitted(_) =>
      check_first(entry, by_event, "Keep just the day on which the court had all that it needed")
  }
}

fn check_first(entry: Entry, by_event: Map<Event, Entry>, advice: Str) {
  if by_event.get(entry.event) is some(earlier) {
    fail Mistake { line: entry.line, message: "this repeats line {earlier.line}. {advice}" }
  }
}

fn check_first_of_its_date(order: Entry, trial_order_lines: Map<Day, Int>) {
  if trial_order_lines.get(order.day) is some(earlier) {
    fail Mistake {
      line: order.line,
      message: "line {earlier} is a trial order of the same date. Keep just the one that governs",
    }
  }
}

// A ruling that's only expected, or a mistyped year, mustn't close a period that's still open.
fn check_has_happened(entry: Entry, as_of: Day) {
  if entry.day > as_of {
    fail Mistake {
      line: entry.line,
      message: "{calendar.iso(entry.day)} is still to come on {calendar.iso(as_of)}. To count as of a later day, use --as-of",
    }
  }
}

// A matter begins, is submitted and ends in that order, and it can't skip the first step.
fn check_in_turn(entry: Entry, by_event: Map<Event, Entry>) {
  :submitted(subject) | :ended(subject) = entry.event else return
  line = entry.line
  if not by_event.has(:began(subject)) {
    fail Mistake { line, message: "there's no \"{subject.kind.began}\" line for {subject.label()}" }
  }

  steps: [Event; 2] = [:began(subject), :submitted(subject)]
  for step in steps {
    if by_event.get(step) is some(earlier) and entry.day < earlier.day {
      fail Mistake { line, message: "this can't be dated before line {earlier.line}" }
    }
  }
}
