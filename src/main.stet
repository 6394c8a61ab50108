must be proved

import ./entries
import ./ledger
import ./periods

fn main() {
  _ = entries.parse("")
  _ = ledger.count(0, 70, periods.merge([]))
}
