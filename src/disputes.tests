import ./samples { clock_of }

// How many days each objection takes off the deadline. These lines come first, so they keep their
// numbers. With no exclusions, day 70 is May 18.
fn worth(lines: [Str]) -> List<(Objection, Int)> {
  clock = clock_of(lines + ["2026-03-02 indictment", "2026-03-09 arraignment"])
  objections(clock).map(one => (one, clock.deadline.day - recount(clock, one).deadline))
}

const ten_days = "continuance through 2026-04-10 with findings: crowded calendar"

expect worth(["2026-04-01 {ten_days}"]) == []
expect worth(["2026-04-01 disputed {ten_days}"]) == [(:line(1), 10)]

test "a day that another period covers stays excluded" {
  objected = "2026-04-01 disputed {ten_days}"
  expect worth([objected, "2026-04-01 {ten_days}"]) == [(:line(1), 0)]
  expect worth([objected, "2026-04-05 arraignment"]) == [(:line(1), 9)]
}

test "objections that are worth nothing alone can be worth something together" {
  objected = "2026-04-01 disputed {ten_days}"
  expect worth([objected, objected]) == [(:line(1), 0), (:line(2), 0), (:all, 10)]
}

test "a period before the start or after the deadline is worth nothing" {
  expect worth([
    "2026-05-19 disputed motion filed",
    "2026-03-02 disputed continuance through 2026-03-09 with findings: crowded calendar",
  ]) == [(:line(1), 0), (:line(2), 0), (:all, 0)]
}

test "a period that falls can bring the deadline before another, which then doesn't move it" {
  expect worth([
    "2026-04-01 disputed {ten_days}",
    "2026-05-19 continuance through 2026-06-17 with findings: new counsel",
  ]) == [(:line(1), 40)]
}

test "a period after the deadline can be what keeps a trial in time" {
  clock = clock_of([
    "2026-03-02 indictment",
    "2026-03-09 arraignment",
    "2026-05-19 disputed continuance through 2026-05-28 with findings: crowded calendar",
    "2026-05-19 trial set for 2026-05-28",
  ])

  expect clock.trial?.counted == 70
  expect recount(clock, :line(3)) == Recount { deadline: clock.deadline.day, counted_to_trial: 80 }
}
