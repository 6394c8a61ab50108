// Days, as numbers that can be compared and counted.
import time

pub type Day = time.DayNumber

pub const last_day: Day = 2_932_896  // December 31, 9999
