// Days, as numbers that can be compared and counted.
import time { Date }

pub type Day = time.DayNumber

pub const last_day: Day = 2_932_896  // December 31, 9999

// Reads a date that's written as YYYY-MM-DD.
pub fn parse(text: Str) -> Day? { (try Date.parse(text)).day_number() }

pub fn iso(day: Day) -> Text { "{Date.from_day_number(day)}" }

// Writes the date as a filing would.
pub fn in_words(day: Day) -> Text {
  date = Date.from_day_number(day)
  "{time.month_names[date.month - 1]} {date.day}, {date.year}"
}

const weekday_names: [Str; 7] = [
  "Monday", "Tuesday", "Wednesday", "Thursday", "Friday", "Saturday", "Sunday",
]

pub fn weekday_name(day: Day) -> Text { weekday_names[Date.from_day_number(day).weekday() - 1] }

pub fn is_weekend(day: Day) -> Bool { Date.from_day_number(day).weekday() >= 6 }

expect in_words(0) == "January 1, 1970"
expect weekday_name(0) == "Thursday"
expect iso(last_day) == "9999-12-31"
expect parse("1970-01-02") == 1
expect parse("2026-02-29") is none
