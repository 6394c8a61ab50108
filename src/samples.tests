// Helpers that the tests share.
import ./calendar { Day }

pub fn day(date: Str) -> Day { calendar.parse(date) else panic("a test has a bad date") }
