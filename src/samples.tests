// Helpers that the tests share.
import ./calendar { Day }
import ./docket { Docket }
import ./entries
import ./ledger { Limit }
import ./trial_clock { TrialClock }

pub fn day(date: Str) -> Day { calendar.parse(date) else panic("a test has a bad date") }

// The docket with these lines, as of June 1, 2026.
pub fn docket_of(lines: [Str]) -> Docket {
  Docket(entries.parse(lines.join("\n")), day("2026-06-01"))
}

// Its count, made on that same day.
pub fn clock_of(lines: [Str], limit: Limit = 70) -> TrialClock {
  docket = docket_of(lines)
  TrialClock(docket, limit, today: docket.as_of)
}
