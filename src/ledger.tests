// Draws the ledger from day 100, with an x for an excluded day and the count for any other.
fn picture(limit: Limit, spans: [(Day, Day)]) -> Text {
  excluded = periods.merge(spans.map(((first, last)) => Period { first, last }))
  count(100, limit, excluded)
    .map(row => if row.is_excluded { "x" } else { "{row.counted}" })
    .join("")
}

test "the day of the start isn't counted" {
  expect count(100, 1, []) == [Row { day: 101, is_excluded: false, counted: 1 }]
}

test "excluded days push the deadline back, once each" {
  expect picture(4, [(102, 103)]) == "1xx234"
  expect picture(4, [(102, 104), (103, 105), (107, 107)]) == "1xxxx2x34"
}

test "only the part of a period that's after the start matters" {
  expect picture(3, [(80, 85), (90, 92), (95, 100)]) == "123"
  expect picture(3, [(80, 85), (95, 102)]) == "xx123"
}

test "a period moves the deadline if it begins on that day, and not if it begins the next" {
  expect picture(3, [(103, 104)]) == "12xx3"
  expect picture(3, [(104, 110)]) == "123"
}

test "the count can end on the calendar's last day, but not after it" {
  expect count(calendar.last_day - 2, 2, []).size == 2
  expect count(calendar.last_day - 2, 3, []) fails BeyondCalendar {}
}
