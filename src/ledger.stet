// The day-by-day count, from the day after the start through the deadline.
import ./calendar { Day }
import ./periods { Period, are_apart, covers }

pub type Limit = Int where it >= 1

// `counted` is the number of days that have counted so far, including this one if it counts.
pub data Row { day: Day, is_excluded: Bool, counted: Int }

// The limit isn't reached by the calendar's last day.
pub data BeyondCalendar {}

// How many of the days after `start`, through `last`, are in none of the periods.
pub spec fn countable_days(excluded: [Period], start: Int, last: Int) -> Int {
  decreases last - start

  if last <= start { return 0 }
  countable_days(excluded, start, last - 1) + if covers(excluded, last) { 0 } else { 1 }
}

// There's one row for each day after the start, in order, and it says the truth about that day.
pub spec fn accounts_for_each_day(rows: [Row], start: Int, excluded: [Period]) -> Bool {
  every at, row in rows {
    row.day == start + 1 + at
      and row.is_excluded == covers(excluded, row.day)
      and row.counted == countable_days(excluded, start, row.day)
  }
}

// Counts the days after `start` until `limit` of them have counted. The last row is the deadline.
pub fn count(start: Day, limit: Limit, excluded: [Period]) -> List<Row> {
  proved require are_apart(excluded)
  claim fails == (countable_days(excluded, start, calendar.last_day) < limit)
  claim if succeeds {
    accounts_for_each_day(result, start, excluded)
      and result.count(row => not row.is_excluded) == limit
      and result.last() is some(deadline)
      and not deadline.is_excluded
      and deadline.counted == limit
  }

  var rows = List<Row>(), day = start, counted = 0
  var next = 0  // The first period that isn't over by `day`.
  while counted < limit {
    invariant day == start + rows.size and accounts_for_each_day(rows, start, excluded)
    invariant counted <= limit and counted == countable_days(excluded, start, day)
    invariant 0 <= next <= excluded.size and every at in 0..next { excluded[at].last < day }
    invariant if counted == limit { rows.last() is some(row) and not row.is_excluded }

    if day == calendar.last_day { fail BeyondCalendar {} }
    day += 1
    while next < excluded.size and excluded[next].last < day { next += 1 }
    is_excluded = next < excluded.size and excluded[next].first <= day
    if not is_excluded { counted += 1 }
    rows.push(Row { day, is_excluded, counted })
  }

  rows
}
