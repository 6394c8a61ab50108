import unicode

// Day 0 is January 1, 1970, so these tests use that month.
fn event(text: Str) -> Event { parse("1970-01-03 {text}")[0].event }

fn complaint(docket: Str) -> Text {
  _ = parse(docket) catch e { return "{e.line}: {e.message}" }
  "accepted"
}

fn motion(name: Str) -> Subject { Subject { kind: :motion, name } }

test "each event is read" {
  expect event("indictment") == :indictment
  expect event("information: one count") == :indictment
  expect event("first appearance") == :appearance
  expect event("arraignment") == :arraignment
  expect event("motion filed: suppress") == :began(motion("suppress"))
  expect event("motion submitted: suppress") == :submitted(motion("suppress"))
  expect event("motion decided: suppress") == :ended(motion("suppress"))
  expect event("competency exam ordered") == :began(Subject { kind: :competency, name: "" })
  expect event("competency decided") == :ended(Subject { kind: :competency, name: "" })
  expect event("codefendant delay began: Roe")
    == :began(Subject { kind: :codefendant, name: "Roe" })
  expect event("codefendant delay ended: Roe")
    == :ended(Subject { kind: :codefendant, name: "Roe" })
}

test "a continuance runs from its order, or from a later day that it names" {
  expect event("continuance through 1970-01-09 with findings: new counsel")
    == :continuance(Continuance { period: Period { first: 2, last: 8 }, findings: "new counsel" })
  expect event("continuance from 1970-01-05 through 1970-01-05 without findings: calendar")
    == :continuance(Continuance { period: Period { first: 4, last: 4 }, findings: none })
}

test "a trial is set for the day of its order or later, and text after the colon is ignored" {
  expect event("trial set for 1970-01-03") == :trial_set(2)
  expect parse("1970-01-03 Trial set for 1970-01-09: 9:30, courtroom 4")
    == [Entry { line: 1, day: 2, event: :trial_set(8) }]
  expect complaint("1970-01-03 trial set for 1970-01-02") == "1: a trial can't be before its order"
  expect complaint("1970-01-03 trial set for: 1970-01-09") == "1: write \"trial set for DATE\""
  expect complaint("1970-01-03 trial set for 1970-02-30").contains("isn't a date")
}

test "spacing and the event's case don't matter, and a name keeps its colons and #" {
  expect event("\t Motion  FILED :  ECF #12:  Peña ") == :began(motion("ECF #12: Peña"))
}

test "comments, blank lines, CR LF and a byte order mark leave the line numbers right" {
  expect parse("\u{feff}# U.S. v. Doe\r\n\r\n  # note\r\n1970-01-02 indictment\r\n")
    == [Entry { line: 4, day: 1, event: :indictment }]
}

test "a line that can't be understood is refused by its number" {
  expect complaint("\n3/2/2026 indictment") == "2: \"3/2/2026\" isn't a date in the form YYYY-MM-DD"
  expect complaint("2026-02-30 indictment").contains("isn't a date")
  expect complaint(": note").contains("isn't a date")
  expect complaint("2026-03-02").starts_with("1: \"\" isn't an event")
  expect complaint("2026-03-02 motion field: x").starts_with("1: \"motion field\" isn't an event")
  expect complaint("2026-03-02 motion filed to suppress").contains("isn't an event")
}

test "a continuance has to say when it ends and whether there are findings" {
  order = "2026-03-02 continuance"
  expect complaint(order) == "1: {continuance_forms}"
  expect complaint("{order} through 2026-04-01: no findings") == "1: {continuance_forms}"
  expect complaint("{order} through 2026-04-01 no findings") == "1: {continuance_forms}"
  expect complaint("{order} through 2026-04-01 with findings:")
    == "1: give the findings after a colon"
  expect complaint("{order} through soon without findings").contains("isn't a date")
  expect complaint("{order} through 2026-03-01 without findings")
    == "1: the continuance ends before it begins"
  expect complaint("{order} from 2026-03-01 through 2026-04-01 with findings: x")
    == "1: a continuance can't begin before its order"
}

test "findings that are only invisible spaces aren't findings" {
  space = each("\u{a0}", "\u{200b}", "\u{3000} \u{feff}")
  expect complaint("2026-03-02 continuance through 2026-04-01 with findings: {space}")
    == "1: give the findings after a colon"
}

test "a soft hyphen isn't findings" {
  expect complaint("2026-04-01 continuance through 2026-04-30 with findings: \u{ad}")
    == "1: give the findings after a colon"
}

fn has_findings(text: Str) -> Bool {
  order = event("continuance through 1970-01-09 with findings: {text}") catch _ { return false }
  order is :continuance(found) and found.findings is not none
}

test "no space, mark, symbol or invisible character makes findings, or spoils real ones" {
  for code in 0..=0xe0fff {
    c = Char.of(u32(code)) else continue
    is_wordless = unicode.category(c).label[0] is 'Z' | 'M' | 'P' | 'S'
      or unicode.category(c) is :format
      or unicode.is_default_ignorable(c)
    if is_wordless and not c.is_unsafe_to_print() {
      expect not has_findings("{c}") and not has_findings("{c} {c}{c}")
      expect has_findings("{c}new counsel{c}")
    }
  }
}

const ways_to_say_none: [Str; 5] = ["none", "no", "na", "tbd", "nofindings"]
const padding: [Str; 12] = ["", "", " ", ".", "/", "(", ":", "#", "_", "—", "\u{a0}", "\u{3164}"]

type Padding = Int where 0 <= it < padding.size
data Spelling { before: Padding, is_capital: Bool, after: Padding }

// Writes a word in any mix of capitals, with what isn't a letter or a digit around its letters.
fn spelled(word: Str, spellings: [Spelling]) -> Text {
  var text = ""
  for at, c in word.char_list() {
    how = spellings[at]
    letter = if how.is_capital { unicode.upper_char(c) } else { c }
    text += "{padding[how.before]}{letter}{padding[how.after]}"
  }

  text
}

test "no way of writing that there are none makes findings" (spellings: [Spelling; 10]) {
  for word in ways_to_say_none {
    for dates in ["through 1970-01-09", "from 1970-01-05 through 1970-01-09"] {
      (order, text) = ("1970-01-03 continuance {dates}", spelled(word, spellings))
      said = complaint("\n{order} with findings: {text}")
      expect said.starts_with("2: ") and said.ends_with("write \"without findings\"")
      expect complaint("{order} without findings: {text}") == "accepted"
    }
  }
}

test "one letter or digit more makes other words, which are findings" (spellings: [Spelling; 11]) {
  for word in ways_to_say_none {
    for at in 0..=word.size {
      for extra in ["s", "4", "é", "案"] {
        expect has_findings(spelled("{word[..at]}{extra}{word[at..]}", spellings))
      }
    }
  }
}

test "only the whole of the findings can say that there are none" {
  // Text that's pasted from a PDF may have one character for "fi".
  expect not has_findings(each("None.", "N/A", "(no findings)", "T.B.D.", "no \u{fb01}ndings"))
  expect has_findings(
    each("no time to prepare", "none of the experts is free", "No. 41", "n", "non")
  )
}

test "findings can be in any script, or just a docket number" {
  expect has_findings(each("complex case", "(h)(7)", "#41", "§ 3161", "é", "案情复杂"))
}

test "an event can't hide behind an odd line break, and a name can't control the terminal" {
  odd = each("\r", "\u{b}", "\u{85}", "\u{2028}", "\u{1b}")
  expect complaint("# note{odd}2026-03-02 motion filed").starts_with("1: there's a control")
}

// One line of each form.
const forms: [Str; 15] = [
  "1970-01-03 indictment",
  "1970-01-03 information",
  "1970-01-03 first appearance",
  "1970-01-03 arraignment",
  "1970-01-03 motion filed: a",
  "1970-01-03 motion submitted: a",
  "1970-01-03 motion decided: a",
  "1970-01-03 competency exam ordered: a",
  "1970-01-03 competency decided: a",
  "1970-01-03 codefendant delay began: a",
  "1970-01-03 codefendant delay ended: a",
  "1970-01-03 continuance through 1970-01-09 with findings: a",
  "1970-01-03 continuance from 1970-01-05 through 1970-01-09 without findings",
  "1970-01-03 trial set for 1970-01-09",
  "1970-01-03 continuance from 1970-01-05 through 1970-01-09 with findings: a",
]

fn disputed(line: Str) -> Text { "{line[..10]} disputed{line[10..]}" }

test "just the lines that begin a matter, or a continuance with findings, can be disputed" {
  line = each(forms)
  expect not parse(line)[0].is_disputed
  if ["filed", "ordered", "began", "with findings"].any(word => line.contains(word)) {
    expect parse(disputed(line)) == [Entry { ..parse(line)[0], is_disputed: true }]
  } else {
    expect complaint(disputed(line)) == "1: {disputable_events}"
  }
}

test "\"disputed\" is one word, straight after the date, and is read as it looks" {
  expect parse("1970-01-03\u{a0} Dis\u{ad}puted\tMotion filed")[0].is_disputed
  expect not parse("1970-01-03 motion filed: disputed")[0].is_disputed
  expect complaint("disputed 1970-01-03 motion filed").contains("isn't a date")
  phrase = each(
    "disputed",
    "disputed: motion filed",
    "disputed disputed motion filed",
    "disputedmotion filed",
    "undisputed motion filed",
    "motion filed disputed",
  )

  expect complaint("1970-01-03 {phrase}").contains("isn't an event")
}

// Ways to write the same text that nobody can tell apart on a page.
type Disguise =
  | no_break_space
  | thin_space
  | soft_hyphen
  | zero_width
  | byte_order_mark
  | split_accent

fn Disguise.of(self, c: Char) -> Text {
  match self {
    :no_break_space if c == ' ' => "\u{a0}"
    :thin_space if c is ' ' | ':' => "{c}\u{2009}"
    :soft_hyphen => "{c}\u{ad}"
    :zero_width => "\u{200b}{c}"
    :byte_order_mark => "\u{feff}{c}"
    :split_accent => unicode.nfd("{c}")
    else => "{c}"
  }
}

test "a line means what it looks like, whatever can't be seen in it" (disguises: [Disguise; 100]) {
  line = each(forms).cut(':').0 + each("", ": Peña, ñ § 2 ")
  var disguised = ""
  for at, c in line.char_list() { disguised += disguises[at].of(c) }
  if complaint(line) == "accepted" {
    expect parse(disguised) == parse(line)
  } else {
    expect complaint(disguised) == complaint(line)
  }
}

test "names that look different stay different" {
  expect event("motion filed: {each("Pena 2", "Peña2", "peña 2", "Peña ²", "Peña 2.")}")
    != event("motion filed: Peña 2")
}

test "a character that's lost, added or mistyped before the colon gets the line refused" {
  line = each(forms)
  expect complaint(line) == "accepted"

  head = line.cut(':').0
  for at in 0..head.size {
    expect complaint("{line[..at]}{line[at + 1..]}").starts_with("1: ")
    for stray in ["q", "/", "é"] {
      expect complaint("{line[..at]}{stray}{line[at + 1..]}").starts_with("1: ")
      expect complaint("{line[..at + 1]}{stray}{line[at + 1..]}").starts_with("1: ")
    }
  }
}

test "a word that's lost or added before the colon gets the line refused" {
  (head, tail) = each(forms).cut(':')
  words = head.words().list()
  for at in 0..words.size {
    lost = words[..at] + words[at + 1..]
    expect complaint("{lost.join(" ")}:{tail else ""}").starts_with("1: ")
    for stray in ["not", "#"] {
      added = words[..at + 1] + [stray] + words[at + 1..]
      expect complaint("{added.join(" ")}:{tail else ""}").starts_with("1: ")
    }
  }
}
