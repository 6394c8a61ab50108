// Days, as numbers that can be compared and counted.
import time

pub type Day = time.DayNumber
