// Draws the ledger from day 100, with an x for an excluded day and the count for any other.
fn picture(limit: Limit, spans: [(Day, Day)], trial: Day? = none) -> Text {
  excluded = periods.merge(spans.map(((first, last)) => Period { first, last }))
  count(100, limit, excluded, trial).rows
    .map(row => if row.is_excluded { "x" } else { "{row.counted}" })
    .join("")
}

test "the day of the start isn't counted" {
  expect count(100, 1, []).rows == [Row { day: 101, is_excluded: false, counted: 1 }]
}

test "excluded days push the deadline back, once each" {
  expect picture(4, [(102, 103)]) == "1xx234"
  expect picture(4, [(102, 104), (103, 105), (107, 107)]) == "1xxxx2x34"
}

test "only the part of a period that's after the start matters" {
  expect picture(3, [(80, 85), (90, 92), (95, 100)]) == "123"
  expect picture(3, [(80, 85), (95, 102)]) == "xx123"
}

test "a period moves the deadline if it begins on that day, and not if it begins the next" {
  expect picture(3, [(103, 104)]) == "12xx3"
  expect picture(3, [(104, 110)]) == "123"
}

test "the count can end on the calendar's last day, but not after it" {
  expect count(calendar.last_day - 2, 2, []).rows.size == 2
  expect count(calendar.last_day - 2, 3, []) fails BeyondCalendar {}
}

test "the count runs on through a later trial, and the deadline stays" {
  expect picture(3, [(105, 106)], trial: 102) == "123"
  expect picture(3, [(105, 106)], trial: 108) == "1234xx56"
  expect count(100, 3, [Period { first: 104, last: 106 }], each(102, 105, 108)).deadline == 103
}

test "no days are counted to a trial that's on or before the start" {
  trial = each(99, 100)
  expect count(100, 3, [], trial).counted_through(trial) == 0
  expect count(100, 3, [], 101).counted_through(101) == 1
}

test "a trial can be on the calendar's last day" {
  trial = calendar.last_day
  expect count(trial - 5, 2, [], trial).counted_through(trial) == 5
}
