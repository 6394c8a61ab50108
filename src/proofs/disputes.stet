// Lemmas for the claims in disputes.stet.
part of disputes

proof fn fewer_exclusions_count_more(more: [Period], fewer: [Period], start: Int, last: Int) {
  require every day: Int {
    if covers(fewer, day) { covers(more, day) }
  }

  decreases last - start
  claim countable_days(fewer, start, last) >= countable_days(more, start, last)

  if last > start { fewer_exclusions_count_more(more, fewer, start, last - 1) }
}

proof fn count_never_falls(excluded: [Period], start: Int, earlier: Int, later: Int) {
  decreases later - earlier
  claim if earlier <= later {
    countable_days(excluded, start, earlier) <= countable_days(excluded, start, later)
  }

  if later > earlier { count_never_falls(excluded, start, earlier, later - 1) }
}

proof fn remaining_gives_the_count(
  clock: TrialClock,
  objection: Objection,
  excluded: [Period],
  last: Int,
) {
  require every day: Int {
    covers(excluded, day) == stays_excluded(clock.docket, objection, day)
  }

  decreases last - clock.start
  claim countable_days(excluded, clock.start, last) == days_run_without(clock, objection, last)

  if last > clock.start {
    remaining_gives_the_count(clock, objection, excluded, last - 1)
  }
}

proof fn the_limit_is_reached_no_later(clock: TrialClock, fewer: [Period]) {
  require every day: Int {
    if covers(fewer, day) { covers(clock.merged, day) }
  }

  claim every day: Day {
    if day >= clock.deadline.day { countable_days(fewer, clock.start, day) >= clock.limit }
  }

  (start, deadline) = (clock.start, clock.deadline.day)
  trial_clock.merging_keeps_the_count(clock.docket, clock.merged, start, deadline)
  fewer_exclusions_count_more(clock.merged, fewer, start, deadline)
  prove every day: Day {
    if day >= deadline { countable_days(fewer, start, day) >= clock.limit }
  } by {
    count_never_falls(fewer, start, deadline, day)
  }
}
