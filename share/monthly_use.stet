// Adds a home's days into calendar months.
import time { Date, YearMonth }
import ./daily_use { is_covered, sum_of_days, use_on }
import ./logbook { Logbook }

// `used` is the kWh on the days that the readings cover, and `missing_days` counts the others.
pub data MonthUse { used: Int, missing_days: Size }

// The month's total, if no day is missing.
pub fn MonthUse.whole(self) -> Int? {
  if @missing_days == 0 { @used } else { none }
}

// The numbers of a month's days run from `start_of` up to `end_of`, which isn't included.
pub fn start_of(month: YearMonth) -> Int { month.first_day().day_number() }
pub fn end_of(month: YearMonth) -> Int { start_of(month) + length_of(month) }
pub fn length_of(month: YearMonth) -> Int { time.days_in_month(month.year, month.month) }

// A month's days are just the dates that the calendar puts in it, so each is in exactly one month.
pub proof fn months_follow_the_calendar(date: Date, month: YearMonth) {
  claim (start_of(month) <= date.day_number() < end_of(month))
    == (date.year == month.year and date.month == month.month)
  claim length_of(month) == month.last_day().day
  claim end_of(month) - start_of(month) == length_of(month)
}

pub fn use_in(logbook: Logbook, month: YearMonth) -> MonthUse {
  claim result.used == sum_of_days(logbook, start_of(month), end_of(month))
  claim (result.missing_days == 0) == covers(logbook, month)
  claim result.used >= 0

  var used = 0, missing_days = 0
  for day in start_of(month)..end_of(month) {
    match use_on(logbook, day) {
      some(units) => used += units
      none => missing_days += 1
    }
  }

  MonthUse { used, missing_days }
}

pub spec fn covers(logbook: Logbook, month: YearMonth) -> Bool {
  every day in start_of(month)..end_of(month) { is_covered(logbook.readings, day) }
}
