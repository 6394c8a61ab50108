// What the count would be if the court was wrong to exclude the periods that the lawyer objects to.
part proofs/disputes

import ./calendar { Day }
import ./docket { Docket }
import ./entries { Entry }
import ./ledger { countable_days }
import ./periods { Period, covers }
import ./statute { excludes }
import ./trial_clock { TrialClock }

// Which of the disputed periods fall.
pub type Objection = line(Int) | all

// `counted_to_trial` is none if there's no trial date.
pub data Recount { deadline: Day, counted_to_trial: Int? }

// Whether this day is excluded by some line that the objection isn't to.
spec fn stays_excluded(docket: Docket, objection: Objection, day: Int) -> Bool {
  any entry in docket.entries {
    excludes(docket, entry, day)
      and objection != :line(entry.line)
      and not (objection is :all and entry.is_disputed)
  }
}

// How many of the days after the start, through `last`, count if the objection succeeds.
spec fn days_run_without(clock: TrialClock, objection: Objection, last: Int) -> Int {
  decreases last - clock.start

  if last <= clock.start { return 0 }
  days_run_without(clock, objection, last - 1)
    + if stays_excluded(clock.docket, objection, last) { 0 } else { 1 }
}

// Each disputed period alone, in the docket's order, and then all of them if there are several.
pub fn objections(clock: TrialClock) -> List<Objection> {
  claim every line: Int {
    result.has(:line(line))
      == any entry in clock.docket.entries { entry.is_disputed and entry.line == line }
  }

  claim result.has(:all) == (clock.docket.entries.count(entry => entry.is_disputed) >= 2)

  disputed = clock.docket.entries.filter(entry => entry.is_disputed)
  var found = disputed.map(entry => Objection.line(entry.line))
  if found.size >= 2 { found.push(:all) }
  found
}

pub fn recount(clock: TrialClock, objection: Objection) -> Recount {
  // The days are counted as for the headline, and only those that nothing else covers are freed.
  claim days_run_without(clock, objection, result.deadline) == clock.limit
    and not stays_excluded(clock.docket, objection, result.deadline)
  claim match clock.trial {
    some(trial) => result.counted_to_trial is some(days)
      and days == days_run_without(clock, objection, trial.day)
    none => result.counted_to_trial is none
  }

  // Winning an objection never gives the government more time.
  claim result.deadline <= clock.deadline.day
  claim if clock.trial is some(before) and result.counted_to_trial is some(after) {
    after >= before.counted
  }

  excluded = remaining(clock, objection)
  proof the_limit_is_reached_no_later(clock, excluded)
  count = ledger.count(clock.start, clock.limit, excluded, clock.trial?.day) catch _ {
    prove false  // The headline's count reached the limit within the calendar, so this one does.
    panic("with fewer days excluded, the deadline can't be later")
  }

  proof remaining_gives_the_count(clock, objection, excluded, count.deadline)
  counted_to_trial = clock.trial.map(trial => count.counted_through(trial.day))
  Recount { deadline: count.deadline, counted_to_trial }
}

// The periods are merged afresh, since a day stays excluded if any other period covers it.
fn remaining(clock: TrialClock, objection: Objection) -> List<Period> {
  claim periods.are_apart(result)
  claim every day: Int {
    covers(result, day) == stays_excluded(clock.docket, objection, day)
  }

  kept =
    clock.exclusions.filter_map(one => if falls(one.entry, objection) { none } else { one.period })
  periods.merge(kept)
}

fn falls(entry: Entry, objection: Objection) -> Bool {
  match objection {
    :line(line) => entry.line == line
    :all => entry.is_disputed
  }
}
