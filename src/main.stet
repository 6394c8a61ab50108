must be proved

import ./docket
import ./entries
import ./ledger
import ./periods
import ./statute

fn main() {
  _ = statute.start(docket.Docket(entries.parse(""), 0))
  _ = ledger.count(0, 70, periods.merge([]))
}
