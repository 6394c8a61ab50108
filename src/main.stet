must be proved

import ./docket { Docket }
import ./entries
import ./trial_clock { TrialClock }

fn main() { _ = TrialClock(Docket(entries.parse(""), 0), 70) }
