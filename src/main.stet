must be proved

import ./periods

fn main() { _ = periods.merge([]) }
