// Runs of days, and merging them so that no day is excluded twice.
import ./calendar { Day }

// A period includes both its first day and its last.
pub data Period { first: Day, last: Day } where first <= last

pub spec fn covers(periods: [Period], day: Int) -> Bool {
  any period in periods { period.first <= day <= period.last }
}

// The periods are in order of date, with at least one day between any two.
pub spec fn are_apart(periods: [Period]) -> Bool {
  every later in 0..periods.size {
    every earlier in 0..later { periods[earlier].last + 1 < periods[later].first }
  }
}

// Joins the periods that overlap or touch. They may come in any order.
pub fn merge(periods: [Period]) -> List<Period> {
  claim are_apart(result)
  claim every day: Int { covers(result, day) == covers(periods, day) }

  sorted = periods.sorted_by(period => period.first)
  var merged = List<Period>()
  for at, period in sorted {
    // The periods come in order of their first days, so each can only join the latest merged one.
    invariant are_apart(merged)
    invariant every day: Int { covers(merged, day) == covers(sorted[..at], day) }

    extend(edit merged, period)
  }

  merged
}

fn extend(edit merged: List<Period>, period: Period) {
  proved require are_apart(merged), every done in merged { done.first <= period.first }
  claim are_apart(merged), every done in merged { done.first <= period.first }
  claim every day: Int {
    covers(merged, day) == (covers(old merged, day) or period.first <= day <= period.last)
  }

  if merged.last() is some(latest) and period.first <= latest.last + 1 {
    merged[merged.size - 1] = Period { first: latest.first, last: max(latest.last, period.last) }
  } else {
    merged.push(period)
  }
}

// The harm that merging is there to prevent.
pub proof fn no_day_is_excluded_twice(periods: [Period], day: Int) {
  claim every i, one in merge(periods) {
    every j, other in merge(periods) {
      if one.first <= day <= one.last and other.first <= day <= other.last { i == j }
    }
  }
}
