// Adds a home's days into calendar months.
import time { YearMonth }
import ./calendar { end_of, start_of }
import ./daily_use { Tally, is_covered, sum_of_days, use_over }
import ./logbook { Logbook }

pub fn use_in(logbook: Logbook, month: YearMonth) -> Tally {
  claim result.used == sum_of_days(logbook, start_of(month), end_of(month))
  claim (result.missing_days == 0) == covers(logbook, month)
  claim result.used >= 0

  use_over(logbook, start_of(month), end_of(month))
}

pub spec fn covers(logbook: Logbook, month: YearMonth) -> Bool {
  every day in start_of(month)..end_of(month) { is_covered(logbook.readings, day) }
}

pub spec fn total_of(logbook: Logbook, month: YearMonth) -> Int {
  sum_of_days(logbook, start_of(month), end_of(month))
}

// The month is among those from the first reading to the last.
pub spec fn is_spanned(logbook: Logbook, month: YearMonth) -> Bool {
  logbook.readings.first() is some(first)
    and logbook.readings.last() is some(last)
    and first.date.year_month() <= month <= last.date.year_month()
}

pub proof fn covered_is_spanned(logbook: Logbook, month: YearMonth) {
  require covers(logbook, month)
  claim is_spanned(logbook, month)

  prove is_covered(logbook.readings, start_of(month))
  prove logbook.readings[logbook.readings.size - 1].date.day_number() > start_of(month)
}

pub proof fn covered_has_ended(logbook: Logbook, month: YearMonth) {
  claim if covers(logbook, month) {
    logbook.readings.last() is some(last) and month.last_day() < last.date
  }

  if covers(logbook, month) {
    prove is_covered(logbook.readings, end_of(month) - 1)
    prove logbook.readings[logbook.readings.size - 1].date.day_number() >= end_of(month)
  }
}
