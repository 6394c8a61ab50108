// The day-by-day count, from the day after the start through the deadline or a later trial.
import ./calendar { Day }
import ./periods { Period, are_apart, covers }

pub type Limit = Int where it >= 1

// `counted` is the number of days that have counted so far, including this one if it counts.
pub data Row { day: Day, is_excluded: Bool, counted: Int }

// The limit isn't reached by the calendar's last day.
pub data BeyondCalendar {}

// How many of the days after `start`, through `last`, are in none of the periods.
pub spec fn countable_days(excluded: [Period], start: Int, last: Int) -> Int {
  decreases last - start

  if last <= start { return 0 }
  countable_days(excluded, start, last - 1) + if covers(excluded, last) { 0 } else { 1 }
}

// There's one row for each day after the start, in order, and it says the truth about that day.
pub spec fn accounts_for_each_day(rows: [Row], start: Int, excluded: [Period]) -> Bool {
  every at, row in rows {
    row.day == start + 1 + at
      and row.is_excluded == covers(excluded, row.day)
      and row.counted == countable_days(excluded, start, row.day)
  }
}

// `counted_to_trial` is none if there's no trial date.
pub data Ledger { rows: List<Row>, deadline: Day, counted_to_trial: Int? }

// The deadline is the day on which the last of `limit` days is counted.
pub spec fn is_deadline(day: Int, start: Int, limit: Int, excluded: [Period]) -> Bool {
  day > start and not covers(excluded, day) and countable_days(excluded, start, day) == limit
}

// Counts the days after `start` until `limit` of them have counted, and on through a later trial.
pub fn count(start: Day, limit: Limit, excluded: [Period], trial: Day? = none) -> Ledger {
  proved require are_apart(excluded)
  claim fails == (countable_days(excluded, start, calendar.last_day) < limit)
  claim if succeeds {
    accounts_for_each_day(result.rows, start, excluded)
      and result.rows.size == max(result.deadline, trial else start) - start
      and result.rows.count(row => row.day <= result.deadline and not row.is_excluded) == limit
      and is_deadline(result.deadline, start, limit, excluded)
  }

  claim if succeeds {
    match trial {
      some(day) =>
        result.counted_to_trial is some(days) and days == countable_days(excluded, start, day)
      none => result.counted_to_trial is none
    }
  }

  var rows = List<Row>(), day = start, counted = 0, deadline = start
  var next = 0  // The first period that isn't over by `day`.
  while counted < limit or day < (trial else start) {
    invariant day == start + rows.size and accounts_for_each_day(rows, start, excluded)
    invariant counted == countable_days(excluded, start, day)
    invariant 0 <= next <= excluded.size and every at in 0..next { excluded[at].last < day }
    invariant if counted < limit {
      deadline == day
    } else {
      is_deadline(deadline, start, limit, excluded)
        and deadline <= day <= max(deadline, trial else start)
    }

    if day == calendar.last_day { fail BeyondCalendar {} }
    day += 1
    if counted < limit { deadline = day }
    while next < excluded.size and excluded[next].last < day { next += 1 }
    is_excluded = next < excluded.size and excluded[next].first <= day
    if not is_excluded { counted += 1 }
    rows.push(Row { day, is_excluded, counted })
  }

  counted_to_trial =
    trial.map(last => if last <= start { 0 } else { rows[last - start - 1].counted })
  Ledger { rows, deadline, counted_to_trial }
}
