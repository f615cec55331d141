// What a home used between a bill's two dates, and about what the middle of its group did.
import time { Date, YearMonth }
import ./comparison { GroupMonth, MeteredHome, compare_all_months }
import ./daily_use { Tally, is_covered, share, sum_of_days, use_over }
import ./logbook { Logbook, ReadingDate, used_between }
import ./monthly_use { end_of, length_of, start_of }

pub const most_days = 366

// As between two readings, it runs from the start of `from` to the start of `to`.
pub data Period { from: ReadingDate, to: ReadingDate }
  where 1 <= to.day_number() - from.day_number() <= most_days

pub type BadDates = too_early | not_in_order | too_long

pub fn Period.new(from: Date, to: Date) -> Period {
  claim succeeds
    == (from.year >= 2000 and to.year >= 2000 and 1 <= to.day_number() - from.day_number() <= 366)
  claim if succeeds { result.from == from and result.to == to }

  first = ReadingDate.of(from) else fail BadDates.too_early
  second = ReadingDate.of(to) else fail BadDates.too_early
  days = time.days_between(from, to)
  if days < 1 { fail BadDates.not_in_order }
  if days > most_days { fail BadDates.too_long }
  Period { from: first, to: second }
}

pub fn Period.days(self) -> Int { time.days_between(@from, @to) }

pub fn Period.use_in(self, logbook: Logbook) -> Tally {
  spec from = @from.day_number()
  spec to = @to.day_number()
  claim result.used == sum_of_days(logbook, from, to)
  claim result.missing_days
    == range_list(from, to).count(day => not is_covered(logbook.readings, day))

  use_over(logbook, @from.day_number(), @to.day_number())
}

// Two periods that meet add up to the whole, which has a total just when both of them do.
pub proof fn periods_add_up(logbook: Logbook, first: Period, second: Period, both: Period) {
  require both.from == first.from and first.to == second.from and second.to == both.to
  claim match (first.use_in(logbook).whole(), second.use_in(logbook).whole()) {
    (some(earlier), some(later)) => both.use_in(logbook).whole() == earlier + later
    else => both.use_in(logbook).whole() is none
  }
}

// From one reading to the next, the total is the one that the Readings screen lists, if it has one.
pub proof fn a_period_agrees_with_its_readings(logbook: Logbook, i: Int, period: Period) {
  require 1 <= i < logbook.readings.size
  require period.from == logbook.readings[i - 1].date and period.to == logbook.readings[i].date
  claim period.use_in(logbook).whole() == used_between(logbook.readings[i - 1], logbook.readings[i])

  daily_use.days_add_up(logbook, i)
}

// Adds up the period's days of the monthly middles, or returns none if a day's month has none.
//
// This mustn't be the middle of what each home used in the period. Anyone could ask for that a day
// at a time, and so learn a neighbor's daily use and the dates of their readings.
pub fn Period.middle_in(self, middles: [GroupMonth]) -> Int? {
  spec from = @from.day_number()
  spec to = @to.day_number()
  claim (result is not none) == every day in from..to {
    any it in middles { start_of(it.month) <= day < end_of(it.month) }
  }

  claim if result is some(middle) { middle == sum_of_middles(middles, from, to) }

  // A calendar month gets exactly the middle that's in its row.
  claim every month: YearMonth {
    if from == start_of(month) and to == end_of(month) {
      result == middles.first_where(it => it.month == month)?.middle
    }
  }

  prove every month: YearMonth {
    if middles.first_where(it => it.month == month) is some(found) {
      sum_of_middles(middles, start_of(month), end_of(month)) == found.middle
    }
  } by {
    if middles.first_where(it => it.month == month) is some(found) {
      running_middle(middles, found, end_of(month))
    }
  }

  prove every month: YearMonth {
    every it in middles {
      (start_of(it.month) <= start_of(month) < end_of(it.month)) == (it.month == month)
    }
  } by {
    a_day_has_one_month(it.month, month, start_of(month))
  }

  var total = 0
  for day in @from.day_number()..@to.day_number() {
    invariant total == sum_of_middles(middles, from, day)

    total += try middle_on(middles, day)
  }

  total
}

// The home's own figure that's set against the middle.
pub fn Period.compared_use(self, logbook: Logbook) -> Int? { @use_in(logbook).whole() }

// A home whose totals are the middles, in each month that a bill has a day in, is never above or
// below.
pub proof fn a_middle_home_is_the_same(period: Period, logbook: Logbook, middles: [GroupMonth]) {
  require every month: YearMonth {
    if period.has_day_in(month) {
      monthly_use.use_in(logbook, month).whole() is some(used)
        and middles.first_where(it => it.month == month)?.middle == used
    }
  }

  claim period.compared_use(logbook) == period.middle_in(middles)
}

spec fn Period.has_day_in(self, month: YearMonth) -> Bool {
  start_of(month) < @to.day_number() and @from.day_number() < end_of(month)
}

// A month's middle is spread as a home's use is between two readings.
fn middle_on(middles: [GroupMonth], day: Int) -> Int? {
  claim if result is some(units) { units == part_of_middle(middles, day) }

  found = try middles.first_where(it => start_of(it.month) <= day < end_of(it.month))
  share(found.middle, length_of(found.month), day - start_of(found.month))
}

spec fn sum_of_middles(middles: [GroupMonth], from: Int, to: Int) -> Int {
  range_list(from, to).sum(day => part_of_middle(middles, day))
}

spec fn part_of_middle(middles: [GroupMonth], day: Int) -> Int {
  found = middles.first_where(it => start_of(it.month) <= day < end_of(it.month)) else return 0
  middle_before(found, day + 1) - middle_before(found, day)
}

// The part of a month's middle that falls before this day, rounded down.
spec fn middle_before(group: GroupMonth, day: Int) -> Int {
  group.middle * (day - start_of(group.month)) / length_of(group.month)
}

proof fn running_middle(middles: [GroupMonth], found: GroupMonth, day: Int) {
  require middles.first_where(it => it.month == found.month) == found

  spec from = start_of(found.month)

  require from <= day <= end_of(found.month)

  claim sum_of_middles(middles, from, day) == middle_before(found, day)

  decreases day - from

  if day > from {
    running_middle(middles, found, day - 1)
    prove every it in middles {
      (start_of(it.month) <= day - 1 < end_of(it.month)) == (it.month == found.month)
    } by {
      a_day_has_one_month(it.month, found.month, day - 1)
    }

    prove middles.first_where(it => start_of(it.month) <= day - 1 < end_of(it.month)) == found
  }
}

proof fn a_day_has_one_month(one: YearMonth, other: YearMonth, day: Int) {
  require start_of(other) <= day < end_of(other)
  claim (start_of(one) <= day < end_of(one)) == (one == other)

  monthly_use.months_follow_the_calendar(Date.from_day_number(day), one)
  monthly_use.months_follow_the_calendar(Date.from_day_number(day), other)
}

// However short a period is, it has no middle unless three homes join the whole of each of its
// months.
pub proof fn a_middle_takes_three_homes(homes: [MeteredHome], period: Period, date: Date) {
  require period.from <= date < period.to
  claim if period.middle_in(compare_all_months(homes)) is not none {
    homes.count(home => home.joins(date.year_month())) >= 3
  }

  spec middles = compare_all_months(homes)
  spec day = date.day_number()
  prove period.from.day_number() <= day < period.to.day_number()
  if period.middle_in(middles) is not none {
    prove any it in middles { start_of(it.month) <= day < end_of(it.month) }
    prove every it in middles {
      if start_of(it.month) <= day < end_of(it.month) { it.month == date.year_month() }
    } by {
      monthly_use.months_follow_the_calendar(date, it.month)
    }
  }
}
