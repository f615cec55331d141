// Finds readings that are too far apart for a verdict. Spreading the use evenly hides whatever
// changed between them.
import ./daily_use { day_of }
import ./logbook { Reading }

// Whether the readings at `i - 1` and `i` are over 45 days apart, and have any of the days from
// `from` up to `to`, which isn't included.
pub spec fn is_long_gap(readings: [Reading], i: Int, from: Int, to: Int) -> Bool {
  1 <= i < readings.size
    and day_of(readings[i]) - day_of(readings[i - 1]) > 45
    and day_of(readings[i - 1]) < to
    and from < day_of(readings[i])
}
