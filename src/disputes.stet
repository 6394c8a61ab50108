// What the count would be if the court was wrong to exclude the periods that the lawyer objects to.
import ./calendar { Day }
import ./entries { Entry }
import ./ledger
import ./periods { Period }
import ./trial_clock { TrialClock }

// Which of the disputed periods fall.
pub type Objection = line(Int) | all

// `counted_to_trial` is none if there's no trial date.
pub data Recount { deadline: Day, counted_to_trial: Int? }

// Each disputed period alone, in the docket's order, and then all of them if there are several.
pub fn objections(clock: TrialClock) -> List<Objection> {
  disputed = clock.docket.entries.filter(entry => entry.is_disputed)
  var found = disputed.map(entry => Objection.line(entry.line))
  if found.size >= 2 { found.push(:all) }
  found
}

pub fn recount(clock: TrialClock, objection: Objection) -> Recount {
  excluded = remaining(clock, objection)
  count = ledger.count(clock.start, clock.limit, excluded, clock.trial?.day) catch _ {
    panic("with fewer days excluded, the deadline can't be later")
  }

  Recount { deadline: count.deadline, counted_to_trial: count.counted_to_trial }
}

// The periods are merged afresh, since a day stays excluded if any other period covers it.
fn remaining(clock: TrialClock, objection: Objection) -> List<Period> {
  periods.merge(clock.exclusions.filter_map(one => if falls(one.entry, objection) {
    none
  } else {
    one.period
  }))
}

fn falls(entry: Entry, objection: Objection) -> Bool {
  match objection {
    :line(line) => entry.line == line
    :all => entry.is_disputed
  }
}
