// Reads the lines of a docket file, each of which is `DATE EVENT` or `DATE EVENT: TEXT`. The word
// `disputed` may come before the event.
import unicode
import ./calendar { Day }
import ./periods { Period }

// The things that begin on one line of the docket and end on another.
pub table Kind | noun: Str           | began: Str                | ended: Str {
  motion       | "motion"            | "motion filed"            | "motion decided"
  competency   | "competency exam"   | "competency exam ordered" | "competency decided"
  codefendant  | "codefendant delay" | "codefendant delay began" | "codefendant delay ended"
}

// The lines about one matter are tied together by its kind and name. The name may be empty.
pub data Subject { kind: Kind, name: Text }

type Findings = Text where it.chars.any(c => is_in_a_word(c)) and not says_none(it)

// Only the letters and digits matter, so that "N/A" is "na".
fn says_none(findings: Str) -> Bool {
  letters = unicode.split_where(findings, c => not is_in_a_word(c)).join("")
  unicode.fold_full(letters) is "none" | "no" | "na" | "tbd" | "nofindings"
}

// A few letters, such as the Hangul filler, are invisible.
fn is_in_a_word(c: Char) -> Bool {
  (unicode.is_letter(c) or unicode.is_digit(c)) and not unicode.is_default_ignorable(c)
}

pub data Continuance { period: Period, findings: Findings? }

pub type Event =
  | indictment
  | appearance
  | arraignment
  | began(Subject)
  | submitted(Subject)
  | ended(Subject)
  | continuance(Continuance)
  | trial_set(Day)  // an order that sets the trial for this day

// `remark` is the text after the colon of an indictment, an appearance or an arraignment.
pub data Entry { line: Int, day: Day, event: Event, remark: Text = "", is_disputed: Bool = false }

// Something that's wrong with one line of the docket.
pub data Mistake { line: Int, message: Text }

type Unreadable { message: Text }

pub fn Subject.label(self) -> Text {
  if @name.is_empty() { @kind.noun } else { "{@kind.noun} \"{@name}\"" }
}

spec fn is_blank_or_comment(text: Str) -> Bool { text.is_blank() or text.trim().starts_with("#") }

pub fn parse(docket: Str) -> List<Entry> {
  // No line is skipped: all but the blank lines and comments have one entry each, in order.
  claim if succeeds {
    result.map(entry => entry.line - 1) == range_list(0, docket.lines().size)
      .filter(at => not is_blank_or_comment(docket.lines()[at]))
  }

  // Each entry is what its own line says.
  claim if succeeds {
    every entry in result {
      docket.lines().get(entry.line - 1) is some(text) and parse_line(entry.line, text) == entry
    }
  }

  // A docket is refused exactly when a line can't be understood, and by the first such line.
  claim succeeds == every at, text in docket.lines() { parse_line(at + 1, text) succeeds }
  claim if fails Mistake(mistake) {
    docket.lines().get(mistake.line - 1) is some(text)
      and parse_line(mistake.line, text) fails
      and every at in 0..mistake.line - 1 { parse_line(at + 1, docket.lines()[at]) succeeds }
  }

  var entries = List<Entry>()
  for index, text in docket.lines() {
    line = index + 1
    entry = parse_line(line, text) catch e { fail Mistake { line, message: e.message } }
    if entry is some(found) { entries.push(found) }
  }

  entries
}

// Returns none for a blank line or a comment.
fn parse_line(line: Int, text: Str) -> Entry? {
  claim if succeeds { (result is none) == is_blank_or_comment(text) }
  claim if succeeds and result is some(entry) { entry.line == line }

  // This comes first, since an editor may show a stray CR as a line break, with an event after it.
  if text.chars.any(c => c != '\t' and c.is_unsafe_to_print()) {
    fail Unreadable { message: "there's a control character here. Save the docket as plain text" }
  }

  if text.is_blank() or text.trim().starts_with("#") { return none }
  (head, tail) = text.cut(':')
  (date, phrase) = as_seen(head).cut(' ')
  day = parse_date(date)
  after_colon = as_seen(tail else "")
  words = (phrase else "").lower_ascii()
  is_disputed = words.starts_with("disputed ")
  event = parse_event(day, words.trim_prefix("disputed "), after_colon)
  if is_disputed and not can_be_disputed(event) { fail Unreadable { message: disputable_events } }
  remark: Text = if event is :indictment | :appearance | :arraignment { after_colon } else { "" }
  Entry { line, day, event, remark, is_disputed }
}

fn can_be_disputed(event: Event) -> Bool {
  match event {
    :began(_) => true
    :continuance(order) => order.findings is not none
    :indictment | :appearance | :arraignment | :submitted(_) | :ended(_) | :trial_set(_) => false
  }
}

const disputable_events = "only motion filed, competency exam ordered, codefendant delay began and a continuance with findings can be disputed"

// Text that's pasted from a filing can differ from the same text typed in ways that don't show: its
// kinds of space, invisible characters, and whether an accent is a character of its own.
fn as_seen(text: Str) -> Text {
  visible = unicode.split_where(text, c => unicode.is_default_ignorable(c)).join("")
  unicode.nfc(unicode.words(visible).join(" "))
}

fn parse_date(text: Str) -> Day {
  calendar.parse(text)
    else fail Unreadable { message: "\"{text}\" isn't a date in the form YYYY-MM-DD" }
}

fn parse_event(day: Day, phrase: Str, text: Str) -> Event {
  for kind in Kind.all {
    if phrase == kind.began { return :began(Subject { kind, name: text }) }
    if phrase == kind.ended { return :ended(Subject { kind, name: text }) }
  }

  match phrase.words().list() {
    ["indictment"] | ["information"] => :indictment
    ["first", "appearance"] => :appearance
    ["arraignment"] => :arraignment
    ["motion", "submitted"] => :submitted(Subject { kind: :motion, name: text })
    ["continuance", "through", last, stance, "findings"] =>
      continuance(day, parse_date(last), stance, text)
    ["continuance", "from", from, "through", last, stance, "findings"] => {
      first = parse_date(from)
      if first < day {
        fail Unreadable { message: "a continuance can't begin before its order" }
      }

      continuance(first, parse_date(last), stance, text)
    }
    ["continuance", ..] => fail Unreadable { message: continuance_forms }
    ["trial", "set", "for", date] => {
      trial = parse_date(date)
      if trial < day {
        fail Unreadable { message: "a trial can't be before its order" }
      }

      :trial_set(trial)
    }
    ["trial", ..] => fail Unreadable { message: "write \"trial set for DATE\"" }
    else => fail Unreadable { message: "\"{phrase}\" isn't an event. Use one of: {phrases()}" }
  }
}

const continuance_forms =
  "write \"continuance through DATE\", and then \"with findings: TEXT\" or \"without findings\""

fn phrases() -> Text {
  paired = Kind.all.map(kind => "{kind.began}, {kind.ended}").join(", ")
  "indictment, information, first appearance, arraignment, continuance, motion submitted, {paired}, trial set for"
}

fn continuance(first: Day, last: Day, stance: Str, text: Str) -> Event {
  if last < first {
    fail Unreadable { message: "the continuance ends before it begins" }
  }

  findings: Findings? = match stance {
    "with" => Findings.of(text) else fail Unreadable { message: advice_on_findings(text) }
    "without" => none
    else => fail Unreadable { message: continuance_forms }
  }

  :continuance(Continuance { period: Period { first, last }, findings })
}

fn advice_on_findings(refused: Str) -> Text {
  if says_none(refused) {
    "that says there are no findings. If the judge made none, write \"without findings\""
  } else {
    "give the findings after a colon"
  }
}
