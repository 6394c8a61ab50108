import ./samples { clock_of, day }

// These lines come first, so they keep their numbers. With no exclusions, day 70 is Monday, May 18.
fn warnings_for(lines: [Str], limit: Int = 70) -> List<Text> {
  list(clock_of(lines + ["2026-03-02 indictment", "2026-03-09 arraignment"], limit))
}

expect warnings_for([]) == []

test "each open period is named, and no closed one" {
  expect warnings_for([
    "2026-05-11 motion filed: sever",
    "2026-05-11 motion filed: compel",
    "2026-05-12 motion decided: compel",
    "2026-05-12 competency exam ordered",
    "2026-05-13 codefendant delay began: Roe",
  ])
    == [
      "Line 1: motion \"sever\" is undecided, so its period is still open. It's excluded through 2026-06-01 for now.",
      "Line 4: competency exam is undecided, so its period is still open. It's excluded through 2026-06-01 for now.",
      "Line 5: codefendant delay \"Roe\" hasn't ended, so its period is still open. It's excluded through 2026-06-01 for now.",
    ]
}

test "a motion that's under advisement too long has stopped excluding days" {
  motion = ["2026-04-01 motion filed", "2026-04-01 motion submitted"]
  ran_out = "Line 1: motion excludes nothing after 2026-05-01, its 30th day under advisement."
  expect warnings_for(motion + ["2026-05-01 motion decided"]) == []
  expect warnings_for(motion + ["2026-05-02 motion decided"]) == [ran_out]
  expect warnings_for(motion) == [
    "Line 1: motion is undecided, so its period is still open. It's excluded through 2026-05-01 for now.",
    ran_out,
  ]
}

test "a long motion may be missing the day it was submitted" {
  expect warnings_for(["2026-04-01 motion filed", "2026-05-01 motion decided"]) == []
  expect warnings_for(["2026-04-01 motion filed", "2026-05-02 motion decided"]) == [
    "Line 1: motion has no \"motion submitted\" line. If it was under advisement for over 30 days, too much is excluded.",
  ]
  expect warnings_for(["2026-04-01 competency exam ordered", "2026-05-02 competency decided"]) == []
}

test "a continuance that has no effect says why" {
  expect warnings_for(["2026-04-01 continuance through 2026-04-30 without findings"])
    == ["Line 1: this continuance has no findings, so it excludes nothing."]
  expect warnings_for(["2026-05-19 continuance through 2026-06-30 with findings: too late"])
    == ["Line 1: this period begins after the deadline, and doesn't move it."]
}

test "a period that moves the deadline isn't said to come after it" {
  expect warnings_for(["2026-05-18 continuance through 2026-05-18 with findings: just in time"])
    == []
}

test "a continuance through 2062, for 2026, is pointed out" {
  expect warnings_for(["2026-03-04 continuance through 2062-04-30 with findings: new counsel"], 71)
    == [
      "Line 1: this period is 13,207 days long. Check its dates.",
      "Line 1: 2026-03-04 is before your client's first appearance. Check its year, or enter the earlier appearance.",
    ]
}

type Shape =
  | closed(entries.Kind)
  | open(entries.Kind)
  | cut_short_by_advisement
  | continuance
  | after_the_deadline
  | without_findings

type Length = Int where 31 <= it <= 999

// Returns the lines for a period of `length` days. The one that begins it comes last.
fn Shape.lines(self, name: Int, length: Int) -> List<Text> {
  as_of = day("2026-06-01")
  first = as_of - length + 1
  (from, through) = (iso(first), iso(as_of))
  match self {
    :closed(kind) => ["{through} {kind.ended}: {name}", "{from} {kind.began}: {name}"]
    :open(kind) => ["{from} {kind.began}: {name}"]
    :cut_short_by_advisement => [
      "{through} motion decided: {name}",
      "{iso(as_of - 430)} motion submitted: {name}",
      "{iso(first - 400)} motion filed: {name}",
    ]
    :continuance => ["{from} continuance through {through} with findings: x"]
    :after_the_deadline => [
      "{through} continuance from {iso(first + 5000)} through {iso(as_of + 5000)} with findings: x",
    ]
    :without_findings => ["{from} continuance through {through} without findings"]
  }
}

test "each excludable period of over 365 days is pointed out first, in order of line" (
  spans: List<(Shape, Length)>,
  edge: Shape,
) {
  var lines = List<Text>(), expected = List<Text>()
  for name, (shape, length) in spans + [(edge, 365), (edge, 366)] {
    lines += shape.lines(name, length)
    if length > 365 and shape is not :without_findings {
      expected.push("Line {lines.size}: this period is {length} days long. Check its dates.")
    }
  }

  found = warnings_for(lines)
  expect found.first_items(expected.size) == expected
  expect found.count(warning => warning.contains("days long")) == expected.size
}

test "a deadline on a Saturday or a Sunday is pointed out" {
  expect warnings_for([], 67) == []
  expect warnings_for([], each(68, 69))
    == ["The deadline is on a weekend, and hasn't been moved. See Fed. R. Crim. P. 45(a)."]
}

test "text after an event that takes no name is pointed out, and the line still counts" {
  clock = clock_of([
    "2026-03-02 information: superseding",
    "2026-03-03 first appearance: Roe",
    "2026-03-09 arraignment:  not guilty: all counts",
  ])

  expect clock.start == day("2026-03-03")
  expect list(clock) == [
    "Line 1: \"superseding\" is ignored, and this line is taken as your client's indictment or information.",
    "Line 2: \"Roe\" is ignored, and this line is taken as your client's first appearance.",
    "Line 3: \"not guilty: all counts\" is ignored, and this line is taken as your client's arraignment.",
  ]
}

expect warnings_for(["2026-03-09 first appearance: "]) == []

test "the governing trial date is pointed out last, from the day after it" {
  passed = "Line 1: this trial date has passed. If trial didn't begin then, enter the new date."
  expect warnings_for(["2026-04-01 trial set for {each("2026-06-01", "2026-06-02")}: 9:30"]) == []
  expect warnings_for(["2026-04-01 trial set for 2026-05-31"]) == [passed]
  expect warnings_for(["2026-04-01 trial set for 2026-05-31"], 68)
    == ["The deadline is on a weekend, and hasn't been moved. See Fed. R. Crim. P. 45(a).", passed]
  expect warnings_for([
    "2026-04-01 trial set for 2026-05-01",
    "2026-04-02 trial set for 2026-06-01",
  ]) == []
}

test "a continuance that's entered again, to shorten, undo or dispute it, is pointed out" {
  again = each(
    "2026-03-20 continuance through 2026-04-30 with findings: shortened",
    "2026-03-10 continuance through 2026-08-31 without findings",
    "2026-03-10 disputed continuance through 2026-08-31 with findings: complex case",
  )

  expect warnings_for([
    "2026-03-10 continuance through 2026-08-31 with findings: complex case",
    again,
  ]).first()
    == "Line 2: this continuance lies within that of line 1, which still stands. To shorten, undo or dispute that one, edit line 1."
}

type Few = Int where 0 <= it <= 5
type Stance = with_findings | disputed | without_findings

// There are few days to choose from, so that many share an end.
data AprilContinuance { notice: Few, first: Few, more_days: Few, stance: Stance }

fn AprilContinuance.days(self) -> List<Int> {
  List.filled_by(@more_days + 1, n => day("2026-04-01") + @first + n)
}

fn AprilContinuance.line(self) -> Text {
  first = day("2026-04-01") + @first
  span = "continuance from {iso(first)} through {iso(first + @more_days)}"
  event = match @stance {
    :with_findings => "{span} with findings: x"
    :disputed => "disputed {span} with findings: x"
    :without_findings => "{span} without findings"
  }

  "{iso(first - @notice)} {event}"
}

test "just the continuances whose days all lie within another are pointed out, in order of line" (
  granted: List<AprilContinuance>,
) {
  var expected = List<Text>()
  for at, inner in granted {
    for other, outer in granted {
      if other == at or outer.stance is :without_findings { continue }
      if not inner.days().all(one => outer.days().has(one)) { continue }
      if inner.days() == outer.days() and inner.stance is not :without_findings and at < other {
        continue
      }

      expected.push(
        "Line {at + 1}: this continuance lies within that of line {other + 1}, which still stands. To shorten, undo or dispute that one, edit line {other + 1}."
      )
      break
    }
  }

  lines = granted.map(one => one.line())
  found = warnings_for(lines)
  expect found.first_items(expected.size) == expected
  expect found.count(warning => warning.contains("lies within")) == expected.size
}

test "a continuance that only overlaps others, or lies within a motion, gets no warning" {
  expect warnings_for([
    "2026-04-01 continuance through 2026-04-07 with findings: x",
    "2026-04-08 continuance through 2026-04-14 with findings: x",
    "2026-04-07 continuance through 2026-04-08 with findings: x",
    "2026-04-01 motion filed",
    "2026-04-14 motion decided",
  ]) == []
}
