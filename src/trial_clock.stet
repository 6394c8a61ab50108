// The whole count for one case, from its docket to its deadline.
part proofs/trial_clock

import ./calendar { Day }
import ./docket { Docket }
import ./entries { Event }
import ./ledger { Limit, Row }
import ./periods { Period, covers }
import ./statute { Exclusion, excludes, is_unfinished }

pub data Deadline { day: Day, is_provisional: Bool }

// The docket's trial, with the number of days that are counted through its day.
pub data CountedTrial { line: Int, day: Day, counted: Int }

pub type TrialClock {
  pub readonly docket: Docket,
  pub readonly limit: Limit,
  pub readonly today: Day,  // the real date, which may be before or after the docket's as-of day
  pub readonly start: Day,
  pub readonly exclusions: List<Exclusion>,
  pub readonly merged: List<Period>,
  pub readonly rows: List<Row>,
  pub readonly deadline: Deadline,
  pub readonly trial: CountedTrial?,
}
  claim statute.is_start(@docket, @start)

  // Each entry's period is among the exclusions.
  claim every entry in @docket.entries {
    if statute.exclusion(@docket, entry) is some(one) { @exclusions.has(one) }
  }

  // There are no others.
  claim every one in @exclusions {
    any entry in @docket.entries { statute.exclusion(@docket, entry) == one }
  }

  // Whatever hasn't ended is among the exclusions, as an open one.
  claim every entry in @docket.entries {
    if is_unfinished(@docket, entry) {
      any one in @exclusions { one.entry == entry and one.is_open }
    }
  }

  // The merged periods never overlap, and cover just the days that the docket excludes.
  claim periods.are_apart(@merged)
  claim every day: Int { covers(@merged, day) == is_excluded(@docket, day) }

  // Each day after the start, through the deadline or a later trial, is counted or excluded, and
  // never both.
  claim @start < @deadline.day
    and @rows.size == ledger.last_row_day(@deadline.day, @trial?.day) - @start
    and ledger.accounts_for_each_day(@rows, @start, @merged)

  // The counted days through the deadline total the limit, and the deadline is the last of them.
  claim @rows.count(row => row.day <= @deadline.day and not row.is_excluded) == @limit
    and not is_excluded(@docket, @deadline.day)
  claim days_run(@docket, @start, @deadline.day) == @limit

  // The count to the trial is of the days through the governing trial date that nothing excludes.
  claim @trial?.line == @docket.trial()?.line and @trial?.day == @docket.trial()?.day
  claim if @trial is some(trial) { trial.counted == days_run(@docket, @start, trial.day) }

  // The deadline is provisional just when something on the docket began and hasn't ended, or is
  // still to come.
  claim @deadline.is_provisional
    == any entry in @docket.entries { is_unfinished(@docket, entry) or entry.day > @today }

spec fn is_excluded(docket: Docket, day: Int) -> Bool {
  any entry in docket.entries { excludes(docket, entry, day) }
}

// How many of the days after `start`, through `last`, no entry excludes.
spec fn days_run(docket: Docket, start: Int, last: Int) -> Int {
  decreases last - start

  if last <= start { return 0 }
  days_run(docket, start, last - 1) + if is_excluded(docket, last) { 0 } else { 1 }
}

pub fn TrialClock.new(take docket: Docket, limit: Limit, today: Day) -> TrialClock {
  // There's a deadline whenever the clock has started and the limit is reached by the year 9999.
  claim succeeds == any day: Day {
    statute.is_start(old docket, day) and days_run(old docket, day, calendar.last_day) >= limit
  }

  claim if succeeds {
    identical(result.docket, old docket) and result.limit == limit and result.today == today
  }

  start = statute.start(docket)
  exclusions = docket.entries.filter_map(entry => statute.exclusion(docket, entry))
  prove every one in exclusions {
    any entry in docket.entries { statute.exclusion(docket, entry) == one }
  }

  prove every entry in docket.entries {
    if statute.exclusion(docket, entry) is some(one) { exclusions.has(one) }
  }

  prove every day: Int {
    is_excluded(docket, day) == any one in exclusions { one.period.first <= day <= one.period.last }
  }

  merged = periods.merge(exclusions.map(exclusion => exclusion.period))
  proof merging_keeps_the_count(docket, merged, start, calendar.last_day)
  ordered = docket.trial()
  count = ledger.count(start, limit, merged, ordered?.day)
  proof merging_keeps_the_count(docket, merged, start, count.deadline)
  var trial: CountedTrial? = none
  if ordered is some(set) {
    proof merging_keeps_the_count(docket, merged, start, set.day)
    trial = CountedTrial { line: set.line, day: set.day, counted: count.counted_through(set.day) }
  }

  deadline = Deadline {
    day: count.deadline,
    is_provisional: exclusions.any(exclusion => exclusion.is_open)
      or docket.entries.any(entry => entry.day > today),
  }

  TrialClock {
    docket,
    limit,
    today,
    start,
    exclusions,
    merged,
    rows: take count.rows,
    deadline,
    trial,
  }
}

// The day of the ledger's last row.
pub fn TrialClock.last_day(self) -> Day {
  if @trial is some(trial) { max(@deadline.day, trial.day) } else { @deadline.day }
}

// Apart from continuances without findings and trial orders, each event on `other` is on some line
// of `docket`.
spec fn has_events_of(docket: Docket, other: Docket) -> Bool {
  every entry in other.entries {
    (entry.event is :continuance(order) and order.findings is none)
      or entry.event is :trial_set(_)
      or any twin in docket.entries { twin.day == entry.day and twin.event == entry.event }
  }
}

spec fn looks_ahead(clock: TrialClock) -> Bool {
  any entry in clock.docket.entries { entry.day > clock.today }
}

// A continuance without findings never costs the client a day, and nor does a trial date, the
// order of the lines, or the day on which the count is made.
pub proof fn same_events_give_the_same_deadline(a: TrialClock, b: TrialClock) {
  require has_events_of(a.docket, b.docket) and has_events_of(b.docket, a.docket)
  require a.docket.as_of == b.docket.as_of and a.limit == b.limit
  claim a.deadline.day == b.deadline.day
  claim if looks_ahead(a) == looks_ahead(b) { a.deadline == b.deadline }

  same_events_exclude_the_same_days(a.docket, b.docket)
  same_events_exclude_the_same_days(b.docket, a.docket)
  same_days_run(a.docket, b.docket, a.start, a.deadline.day)
  days_run_never_falls(b.docket, a.start, a.deadline.day, b.deadline.day - 1)
  days_run_never_falls(b.docket, a.start, b.deadline.day, a.deadline.day - 1)
}
