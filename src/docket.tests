import ./samples { day, docket_of }

fn complaint(lines: [Str]) -> Text {
  _ = docket_of(lines) catch e { return "{e.line}: {e.message}" }
  "accepted"
}

test "a ruling is found by the motion's name, wherever it is in the file" {
  docket = docket_of([
    "2026-04-09 motion decided: suppress",
    "2026-04-02 motion filed: sever",
    "2026-04-01 motion filed: suppress",
  ])

  expect docket.day_of(:ended(Subject { kind: :motion, name: "suppress" })) == day("2026-04-09")
  expect docket.day_of(:ended(Subject { kind: :motion, name: "sever" })) is none
}

test "nothing ends that didn't begin under the same kind and name" {
  expect complaint(["2026-04-01 motion filed: suppress", "2026-04-09 motion decided: supress"])
    == "2: there's no \"motion filed\" line for motion \"supress\""
  expect complaint(["2026-04-01 motion filed", "2026-04-09 competency decided"])
    == "2: there's no \"competency exam ordered\" line for competency exam"
  expect complaint(["2026-04-01 motion submitted"]).starts_with("1: there's no")
}

test "a name that's pasted with a no-break space is the name that was typed" {
  pasted = "2026-04-01 motion filed: dismiss under §\u{a0}3162"
  expect complaint([pasted, "2026-04-09 motion decided: dismiss under § 3162"]) == "accepted"
  expect complaint([pasted, "2026-04-01 motion filed: dismiss under § 3162"])
    .starts_with("2: this repeats line 1")
}

test "a motion is filed, submitted and decided in that order, if only within a day" {
  filed = "2026-04-02 motion filed"
  expect complaint([filed, "2026-04-01 motion decided"]) == "2: this can't be dated before line 1"
  expect complaint([filed, "2026-04-01 motion submitted"]) == "2: this can't be dated before line 1"
  expect complaint([filed, "2026-04-05 motion decided", "2026-04-06 motion submitted"])
    == "2: this can't be dated before line 3"
  expect complaint(["2026-04-02 motion decided", "2026-04-02 motion submitted", filed])
    == "accepted"
}

test "an event that would be ambiguous can't be repeated" {
  event = each("indictment", "motion filed: x", "motion submitted: x", "competency decided")
  expect complaint(["2026-04-01 {event}", "2026-04-02 {event}"])
    .starts_with("2: this repeats line 1")
}

test "a disputed line is the same event as it is without the word" {
  objected = "2026-04-01 disputed motion filed: x"
  expect complaint([objected, "2026-04-02 motion decided: x"]) == "accepted"
  expect complaint([objected, "2026-04-02 motion filed: x"]).starts_with("2: this repeats line 1")
}

test "appearances and continuances can be repeated" {
  event = each("arraignment", "first appearance", "continuance through 2026-05-01 with findings: x")
  expect complaint(["2026-04-01 {event}", each("2026-04-01 {event}", "2026-04-02 {event}")])
    == "accepted"
}

test "two trial orders can't have the same date, whatever days they set" {
  order = "2026-04-01 trial set for 2026-07-01"
  expect complaint([order, "2026-04-02 trial set for {each("2026-07-01", "2026-06-15")}"])
    == "accepted"
  expect complaint([order, "2026-04-01 trial set for {each("2026-07-01", "2026-06-15")}"])
    == "2: line 1 is a trial order of the same date. Keep just the one that governs"
}

test "an event can't be dated in the future, though a continuance can run into it" {
  expect complaint(["2026-06-01 continuance through 2027-01-01 without findings"]) == "accepted"
  expect complaint(["2026-04-01 motion filed", "2026-06-02 motion decided"])
    == "2: 2026-06-02 is still to come on 2026-06-01. To count as of a later day, use --as-of"
}

test "the latest dated trial order governs, wherever it is and whatever day it sets" {
  expect docket_of(["2026-03-02 indictment"]).trial() is none
  expect docket_of([
    "2026-04-02 trial set for 2026-08-01",
    "2026-04-03 trial set for 2026-07-01",
    "2026-04-01 trial set for 2026-09-01",
  ]).trial() == Trial { line: 2, day: day("2026-07-01") }
}
