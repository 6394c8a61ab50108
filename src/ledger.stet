// The day-by-day count, from the day after the start through the deadline or a later trial.
import ./calendar { Day }
import ./periods { Period, are_apart, covers }

pub type Limit = Int where it >= 1

// `counted` is the number of days that have counted so far, including this one if it counts.
pub data Row { day: Day, is_excluded: Bool, counted: Int }

// The limit isn't reached by the calendar's last day.
pub data BeyondCalendar {}

// How many of the days after `start`, through `last`, are in none of the periods.
pub spec fn countable_days(excluded: [Period], start: Int, last: Int) -> Int {
  decreases last - start

  if last <= start { return 0 }
  countable_days(excluded, start, last - 1) + if covers(excluded, last) { 0 } else { 1 }
}

// There's one row for each day after the start, in order, and it says the truth about that day.
pub spec fn accounts_for_each_day(rows: [Row], start: Int, excluded: [Period]) -> Bool {
  every at, row in rows {
    row.day == start + 1 + at
      and row.is_excluded == covers(excluded, row.day)
      and row.counted == countable_days(excluded, start, row.day)
  }
}

// The ledger ends on the deadline, unless there's a trial and it's later.
pub spec fn last_row_day(deadline: Int, trial: Day?) -> Int {
  if trial is some(day) and day > deadline { day } else { deadline }
}

pub data Ledger { start: Day, rows: List<Row>, deadline: Day }

// How many days have counted by the end of this one, which can't be after the last row.
pub fn Ledger.counted_through(self, day: Day) -> Int {
  if day <= @start { 0 } else { @rows[day - @start - 1].counted }
}

// The deadline is the day on which the last of `limit` days is counted.
pub spec fn is_deadline(day: Int, start: Int, limit: Int, excluded: [Period]) -> Bool {
  day > start and not covers(excluded, day) and countable_days(excluded, start, day) == limit
}

// Counts the days after `start` until `limit` of them have counted, and on through a later trial.
pub fn count(start: Day, limit: Limit, excluded: [Period], trial: Day? = none) -> Ledger {
  proved require are_apart(excluded)
  claim fails == (countable_days(excluded, start, calendar.last_day) < limit)
  claim if succeeds {
    accounts_for_each_day(result.rows, start, excluded)
      and result.rows.size == last_row_day(result.deadline, trial) - start
      and result.rows.count(row => row.day <= result.deadline and not row.is_excluded) == limit
      and is_deadline(result.deadline, start, limit, excluded)
  }

  claim if succeeds and trial is some(day) {
    result.counted_through(day) == countable_days(excluded, start, day)
  }

  // With no trial, only the limit keeps the count going, and every row is already past the start.
  // Choosing this day once is faster than asking on each day whether there's a trial.
  at_least_through = trial else start
  var rows = List<Row>(), day = start, counted = 0, deadline = start
  var next = 0  // The first period that isn't over by `day`.
  while counted < limit or day < at_least_through {
    invariant day == start + rows.size and accounts_for_each_day(rows, start, excluded)
    invariant counted == countable_days(excluded, start, day)
    invariant 0 <= next <= excluded.size and every at in 0..next { excluded[at].last < day }
    invariant if counted < limit {
      deadline == day
    } else {
      is_deadline(deadline, start, limit, excluded)
        and deadline <= day <= last_row_day(deadline, trial)
    }

    if day == calendar.last_day { fail BeyondCalendar {} }
    day += 1
    if counted < limit { deadline = day }
    while next < excluded.size and excluded[next].last < day { next += 1 }
    is_excluded = next < excluded.size and excluded[next].first <= day
    if not is_excluded { counted += 1 }
    rows.push(Row { day, is_excluded, counted })
  }

  Ledger { start, rows, deadline }
}
