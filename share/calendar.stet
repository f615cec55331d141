// Facts about calendar months, which have nothing to do with readings.
import time { Date, YearMonth }

// The numbers of a month's days run from `start_of` up to `end_of`, which isn't included.
pub fn start_of(month: YearMonth) -> Int { month.first_day().day_number() }
pub fn end_of(month: YearMonth) -> Int { start_of(month) + length_of(month) }
pub fn length_of(month: YearMonth) -> Int { time.days_in_month(month.year, month.month) }

// A month's days are just the dates that the calendar puts in it, so each is in exactly one month.
pub proof fn months_follow_the_calendar(date: Date, month: YearMonth) {
  claim (start_of(month) <= date.day_number() < end_of(month))
    == (date.year == month.year and date.month == month.month)
  claim length_of(month) == month.last_day().day
  claim end_of(month) - start_of(month) == length_of(month)
}

pub proof fn a_day_has_one_month(month: YearMonth, day: time.DayNumber) {
  claim (start_of(month) <= day < end_of(month))
    == (Date.from_day_number(day).year_month() == month)

  months_follow_the_calendar(Date.from_day_number(day), month)
}

pub proof fn months_are_in_order(earlier: YearMonth, later: YearMonth) {
  claim if earlier < later { end_of(earlier) <= start_of(later) }

  prove if earlier < later { earlier.last_day() < later.first_day() }
}

spec fn month_number(month: YearMonth) -> Int { 12 * month.year + month.month }

pub spec fn is_month_before(previous: YearMonth, month: YearMonth) -> Bool {
  month_number(previous) + 1 == month_number(month)
}

pub spec fn is_year_before(before: YearMonth, month: YearMonth) -> Bool {
  before.year + 1 == month.year and before.month == month.month
}

// This only adds the claims, which std's `through` doesn't make.
pub fn months_through(first: YearMonth, last: YearMonth) -> List<YearMonth> {
  claim every month: YearMonth { result.has(month) == (first <= month <= last) }
  claim are_rising(result)

  months = first.through(last)
  prove every month: YearMonth {
    if first <= month <= last { months[month_number(month) - month_number(first)] == month }
  }

  months
}

pub spec fn are_rising(months: [YearMonth]) -> Bool {
  every i, earlier in months {
    every j, later in months {
      if i < j { earlier < later }
    }
  }
}
