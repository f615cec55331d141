// Adds a home's days into calendar months.
import time { Date, YearMonth }
import ./daily_use { Tally, is_covered, sum_of_days, use_over }
import ./logbook { Logbook }

// The numbers of a month's days run from `start_of` up to `end_of`, which isn't included.
pub fn start_of(month: YearMonth) -> Int { month.first_day().day_number() }
pub fn end_of(month: YearMonth) -> Int { start_of(month) + length_of(month) }
pub fn length_of(month: YearMonth) -> Int { time.days_in_month(month.year, month.month) }

// A month's days are just the dates that the calendar puts in it, so each is in exactly one month.
pub proof fn months_follow_the_calendar(date: Date, month: YearMonth) {
  claim (start_of(month) <= date.day_number() < end_of(month))
    == (date.year == month.year and date.month == month.month)
  claim length_of(month) == month.last_day().day
  claim end_of(month) - start_of(month) == length_of(month)
}

pub fn use_in(logbook: Logbook, month: YearMonth) -> Tally {
  claim result.used == sum_of_days(logbook, start_of(month), end_of(month))
  claim (result.missing_days == 0) == covers(logbook, month)
  claim result.used >= 0

  use_over(logbook, start_of(month), end_of(month))
}

pub spec fn covers(logbook: Logbook, month: YearMonth) -> Bool {
  every day in start_of(month)..end_of(month) { is_covered(logbook.readings, day) }
}
