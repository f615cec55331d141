// Finds readings that are too far apart for a verdict or a trend. Spreading the use evenly hides
// whatever changed between them.
import time { Date, YearMonth }
import ./calendar { end_of, start_of }
import ./daily_use { day_of, next_reading }
import ./logbook { Logbook, Reading }
import ./monthly_use { covers }

// A trend's limit is the longer, so that a home that's read every two or three months can be
// measured.
pub const most_days_for_a_verdict = 45
pub const most_days_for_a_trend = 100

// The dates of two neighboring readings.
pub data LongGap { from: Date, to: Date }

// Returns the earliest gap of over `most_days` that has a day of either month.
pub fn long_gap_in_either(
  logbook: Logbook,
  earlier: YearMonth,
  later: YearMonth,
  most_days: Int,
) -> LongGap? {
  if long_gap_in(logbook, earlier, most_days) is some(gap) { return gap }
  long_gap_in(logbook, later, most_days)
}

// Returns the earliest gap of over `most_days` that has a day of this month.
fn long_gap_in(logbook: Logbook, month: YearMonth, most_days: Int) -> LongGap? {
  spec readings = logbook.readings
  claim if covers(logbook, month) { (result is none) == is_read_often(logbook, month, most_days) }
  claim (result is none) == every i: Int { not is_long_gap(readings, i, month, most_days) }
  claim if result is some(gap) {
    any i in 1..readings.size {
      gap == LongGap { from: readings[i - 1].date, to: readings[i].date }
        and is_long_gap(readings, i, month, most_days)
        and every j in 1..i { not is_long_gap(readings, j, month, most_days) }
    }
  }

  for i in max(next_reading(logbook, start_of(month)), 1)..logbook.readings.size {
    (earlier, later) = (logbook.readings[i - 1], logbook.readings[i])
    if day_of(earlier) >= end_of(month) { break }
    if day_of(later) - day_of(earlier) > most_days {
      spec day = max(day_of(earlier), start_of(month))
      prove every j in 1..readings.size {
        (day_of(readings[j - 1]) <= day < day_of(readings[j])) == (j == i)
      }

      return LongGap { from: earlier.date, to: later.date }
    }
  }

  none
}

// Every day of the month lies between neighboring readings that are at most `most_days` apart.
pub spec fn is_read_often(logbook: Logbook, month: YearMonth, most_days: Int) -> Bool {
  readings = logbook.readings
  every day in start_of(month)..end_of(month) {
    any i in 1..readings.size {
      day_of(readings[i - 1]) <= day < day_of(readings[i])
        and day_of(readings[i]) - day_of(readings[i - 1]) <= most_days
    }
  }
}

// Whether the readings at `i - 1` and `i` are over `most_days` apart, with a day of this month.
pub spec fn is_long_gap(readings: [Reading], i: Int, month: YearMonth, most_days: Int) -> Bool {
  1 <= i < readings.size
    and day_of(readings[i]) - day_of(readings[i - 1]) > most_days
    and day_of(readings[i - 1]) < end_of(month)
    and start_of(month) < day_of(readings[i])
}
