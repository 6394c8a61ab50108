must be proved

import ./ledger
import ./periods

fn main() { _ = ledger.count(0, 70, periods.merge([])) }
