// A docket whose entries agree with each other. Their order in the file doesn't matter.
import ./calendar { Day }
import ./entries { Entry, Event, Mistake, Subject }

pub type Docket {
  pub readonly entries: List<Entry>,
  pub readonly as_of: Day,  // The docket is taken to be complete through this day.
  by_event: Map<Event, Entry>,
}
  claim is_index_of(@by_event, @entries)

spec fn is_index_of(by_event: Map<Event, Entry>, listed: [Entry]) -> Bool {
  (every entry in listed { by_event.has(entry.event) })
    and every event, entry in by_event { entry.event == event and listed.has(entry) }
}

pub fn Docket.new(listed: [Entry], as_of: Day) -> Docket {
  claim if succeeds { result.entries == listed and result.as_of == as_of }

  var by_event = Map<Event, Entry>()
  for entry in listed {
    if by_event.get(entry.event) is some(earlier)
        and advice_on_repeat(entry.event) is some(advice) {
      fail Mistake { line: entry.line, message: "this repeats line {earlier.line}. {advice}" }
    }

    by_event[entry.event] = entry
  }

  docket = Docket { entries: listed, as_of, by_event }
  for entry in listed { docket.check_date(entry) }
  docket
}

// Returns the day of an event that can only happen once, or none if it hasn't happened.
pub fn Docket.day_of(self, event: Event) -> Day? {
  claim (result is none) == every entry in @entries { entry.event != event }
  claim if result is some(day) {
    any entry in @entries { entry.event == event and entry.day == day }
  }

  @by_event.get(event)?.day
}

// Returns none for an event that may be repeated.
table advice_on_repeat(event: Event) -> Str? {
  :indictment                                    => "Keep just the indictment that started the clock"
  :began(_) or :ended(_)                         => "Give each one its own name, after a colon"
  :submitted(_)                                  => "Keep just the day on which the court had all that it needed"
  :appearance or :arraignment or :continuance(_) => none
}

fn Docket.check_date(self, entry: Entry) {
  // A ruling that's only expected, or a mistyped year, mustn't close a period that's still open.
  if entry.day > @as_of {
    fail Mistake {
      line: entry.line,
      message: "{calendar.iso(entry.day)} is still to come on {calendar.iso(@as_of)}. To count as of a later day, use --as-of",
    }
  }

  if entry.event is :submitted(subject) | :ended(subject) { @check_follows(entry, subject) }
}

fn Docket.check_follows(self, entry: Entry, subject: Subject) {
  line = entry.line
  if not @by_event.has(:began(subject)) {
    fail Mistake { line, message: "there's no \"{subject.kind.began}\" line for {subject.label()}" }
  }

  steps: [Event; 2] = [:began(subject), :submitted(subject)]
  for step in steps {
    if @by_event.get(step) is some(earlier) and entry.day < earlier.day {
      fail Mistake { line, message: "this can't be dated before line {earlier.line}" }
    }
  }
}
