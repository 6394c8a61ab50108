// Lemmas for the claims in disputes.stet.
part of disputes

proof fn remaining_gives_the_count(
  clock: TrialClock,
  objection: Objection,
  excluded: [Period],
  last: Int,
) {
  require every day: Int {
    covers(excluded, day) == stays_excluded(clock.docket, objection, day)
  }

  decreases last - clock.start
  claim countable_days(excluded, clock.start, last) == days_run_without(clock, objection, last)

  if last > clock.start {
    remaining_gives_the_count(clock, objection, excluded, last - 1)
  }
}

proof fn the_limit_is_reached_no_later(clock: TrialClock, fewer: [Period]) {
  require every day: Int {
    if covers(fewer, day) { covers(clock.merged, day) }
  }

  claim every day: Day {
    if day >= clock.deadline.day { countable_days(fewer, clock.start, day) >= clock.limit }
  }
}
