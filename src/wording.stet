// The phrases that are shared among the report, the brief line, the clipboard and the refusals.
import printf
import ./trial_clock { Deadline, TrialClock }

// What follows a date or a verdict that rests on this deadline. It's empty if the deadline is
// final.
pub fn provisional_mark(deadline: Deadline) -> Str {
  if deadline.is_provisional { " (provisional)" } else { "" }
}

pub fn days(count: Int) -> Text { count.with_noun("day", "days") }

// Where the count stands on the as-of day.
pub fn progress(clock: TrialClock) -> Text {
  as_of = clock.docket.as_of
  if as_of > clock.deadline.day {
    return "the limit was reached {days(as_of - clock.deadline.day)} ago"
  }

  counted = clock.rows.count(row => row.day <= as_of and not row.is_excluded)
  "{days(counted)} counted, {(clock.limit - counted).with_commas()} left"
}

// A trial after the deadline is still in time if no day has counted since.
pub fn timeliness(counted: Int, limit: Int) -> Text {
  claim result.starts_with(if counted > limit { "LATE by " } else { "in time, " })

  if counted > limit {
    "LATE by {(counted - limit).with_commas()}"
  } else {
    "in time, {(limit - counted).with_commas()} to spare"
  }
}

// A docket's name, for its brief line or its refusal. Neither can be broken in two by it.
pub fn shown_name(docket_name: Str) -> Text { printf.replace_control_chars(docket_name) }
