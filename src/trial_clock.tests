import ./samples { clock_of, day }

// With no exclusions, day 70 of this case is May 18.
fn deadline_with(lines: [Str]) -> Deadline {
  clock_of(["2026-03-02 indictment", "2026-03-09 arraignment"] + lines).deadline
}

fn final(date: Str) -> Deadline { Deadline { day: day(date), is_provisional: false } }
fn provisional(date: Str) -> Deadline { Deadline { day: day(date), is_provisional: true } }

expect deadline_with([]) == final("2026-05-18")

test "two periods of 10 days that share 5 add 15" {
  expect deadline_with([
    "2026-04-01 motion filed",
    "2026-04-10 motion decided",
    "2026-04-06 continuance through 2026-04-15 with findings: new counsel",
  ]) == final("2026-06-02")
}

test "a motion that's filed before the start excludes only the days after it" {
  expect deadline_with(["2026-03-03 motion filed", "2026-03-12 motion decided"])
    == final("2026-05-21")
}

test "an undecided motion stops the clock through the as-of day, and the deadline is provisional" {
  // 22 days count in March, and the other 48 from June 2.
  expect deadline_with(["2026-04-01 motion filed"]) == provisional("2026-07-19")
}

test "an open period makes the deadline provisional even if it doesn't move it" {
  expect deadline_with(["2026-05-19 motion filed"]) == provisional("2026-05-18")
  expect deadline_with([
    "2026-05-01 continuance through 2026-06-30 with findings: complex case",
    "2026-05-10 codefendant delay began",
  ]) == provisional("2026-07-18")
}
