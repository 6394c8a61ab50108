// Lemmas for the claims in trial_clock.stet.
part of trial_clock

proof fn same_events_exclude_the_same_days(a: Docket, b: Docket) {
  require has_events_of(a, b) and has_events_of(b, a) and a.as_of == b.as_of
  claim every day: Int {
    if is_excluded(a, day) { is_excluded(b, day) }
  }

  prove every event: Event {
    if event is :ended(_) | :submitted(_) { a.day_of(event) == b.day_of(event) }
  }
}

proof fn same_days_run(a: Docket, b: Docket, start: Day, last: Day) {
  require every day: Int { is_excluded(a, day) == is_excluded(b, day) }
  decreases last - start
  claim days_run(a, start, last) == days_run(b, start, last)

  if last > start { same_days_run(a, b, start, last - 1) }
}

proof fn days_run_never_falls(docket: Docket, start: Int, earlier: Int, later: Int) {
  decreases later - earlier
  claim if earlier <= later {
    days_run(docket, start, earlier) <= days_run(docket, start, later)
  }

  if later > earlier { days_run_never_falls(docket, start, earlier, later - 1) }
}

proof fn merging_keeps_the_count(docket: Docket, merged: [Period], start: Day, last: Day) {
  require every day: Int { covers(merged, day) == is_excluded(docket, day) }
  decreases last - start
  claim ledger.countable_days(merged, start, last) == days_run(docket, start, last)

  if last > start { merging_keeps_the_count(docket, merged, start, last - 1) }
}
