// The claims on the headline and the clipboard take these functions on trust, so they're compared
// here with a calendar that's kept by hand.
const months: [(Str, Int); 12] = [
  ("January", 31),
  ("February", 28),
  ("March", 31),
  ("April", 30),
  ("May", 31),
  ("June", 30),
  ("July", 31),
  ("August", 31),
  ("September", 30),
  ("October", 31),
  ("November", 30),
  ("December", 31),
]

test "each day from 1970 through 2100 is read and written as the calendar has it" {
  week = "Thursday Friday Saturday Sunday Monday Tuesday Wednesday".words().list()
  var day = 0
  for year in 1970..=2100 {
    for at, (month, usual_length) in months {
      has_leap_day = month == "February" and year % 4 == 0 and year != 2100
      length = usual_length + if has_leap_day { 1 } else { 0 }
      prefix = "{year}-{(at + 1).zero_pad(2)}"
      for date in 1..=length {
        written = "{prefix}-{date.zero_pad(2)}"
        expect parse(written) == day and iso(day) == written
        expect in_words(day) == "{month} {date}, {year}"
        expect weekday_name(day) == week[day % 7]
        expect is_weekend(day) == week[day % 7].starts_with("S")
        day += 1
      }

      expect parse("{prefix}-{length + 1}") is none
    }
  }
}
