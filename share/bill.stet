// What a home used between a bill's two dates, and about what the middle of its group did.
part evening_out

import time { Date, YearMonth }
import ./calendar {
  a_day_has_one_month, end_of, length_of, months_are_in_order, months_follow_the_calendar, start_of,
}
import ./comparison { GroupMonth, MeteredHome, compare_all_months, middle_for }
import ./daily_use { Tally, is_covered, share, sum_of_days, use_over }
import ./logbook { Logbook, ReadingDate, used_between }
import ./monthly_use

pub const most_days = 366

// As between two readings, it runs from the start of `from` to the start of `to`.
pub data Period { from: ReadingDate, to: ReadingDate }
  where 1 <= to.day_number() - from.day_number() <= most_days

pub type BadDates = too_early | not_in_order | too_long

pub fn Period.new(from: Date, to: Date) -> Period {
  claim succeeds
    == (from.year >= 2000 and to.year >= 2000 and 1 <= to.day_number() - from.day_number() <= 366)
  claim if succeeds { result.from == from and result.to == to }

  first = ReadingDate.of(from) else fail BadDates.too_early
  second = ReadingDate.of(to) else fail BadDates.too_early
  days = time.days_between(from, to)
  if days < 1 { fail BadDates.not_in_order }
  if days > most_days { fail BadDates.too_long }
  Period { from: first, to: second }
}

pub fn Period.days(self) -> Int { time.days_between(@from, @to) }

pub fn Period.use_in(self, logbook: Logbook) -> Tally {
  spec from = @from.day_number()
  spec to = @to.day_number()
  claim result.used == sum_of_days(logbook, from, to)
  claim result.missing_days
    == range_list(from, to).count(day => not is_covered(logbook.readings, day))

  use_over(logbook, @from.day_number(), @to.day_number())
}

// Two periods that meet add up to the whole, which has a total just when both of them do.
pub proof fn periods_add_up(logbook: Logbook, first: Period, second: Period, both: Period) {
  require both.from == first.from and first.to == second.from and second.to == both.to
  claim match (first.use_in(logbook).whole(), second.use_in(logbook).whole()) {
    (some(earlier), some(later)) => both.use_in(logbook).whole() == earlier + later
    else => both.use_in(logbook).whole() is none
  }
}

// From one reading to the next, the total is the one that the Readings screen lists, if it has one.
pub proof fn a_period_agrees_with_its_readings(logbook: Logbook, i: Int, period: Period) {
  require 1 <= i < logbook.readings.size
  require period.from == logbook.readings[i - 1].date and period.to == logbook.readings[i].date
  claim period.use_in(logbook).whole() == used_between(logbook.readings[i - 1], logbook.readings[i])

  daily_use.days_add_up(logbook, i)
}

// Evens out the monthly middles.
//
// This mustn't be the middle of what each home used in the period. Anyone could ask for that a day
// at a time, and so learn a neighbor's daily use and the dates of their readings.
pub fn Period.middle_in(self, middles: [GroupMonth]) -> Evened {
  claim @evens_to(result, month => middle_for(middles, month))

  // A calendar month gets exactly the middle that's in its row.
  claim every month: YearMonth {
    if @is_just(month) { result == unspread(month, middle_for(middles, month)) }
  }

  @even_out(month => middle_for(middles, month))
}

// The home's own figure that's set against the middle. Its real use won't do, since a cold week
// that every home had would count in full there, and only in part in the middle.
pub fn Period.evened_use(self, logbook: Logbook) -> Evened {
  claim @evens_to(result, month => monthly_use.use_in(logbook, month).whole())

  // A calendar month gets exactly the total that's in its row.
  claim every month: YearMonth {
    if @is_just(month) {
      result == unspread(month, monthly_use.use_in(logbook, month).whole())
    }
  }

  @even_out(month => monthly_use.use_in(logbook, month).whole())
}

// `own` is the home's evened use, and `above` is negative if that's below the middle.
pub type Difference = by(above: Int, own: Int) | home_was_different | not_covered(YearMonth)

// Sets the home against the period's middle, or gives the first reason why it can't be.
pub fn Period.difference(self, home: MeteredHome, middle: Int) -> Difference {
  if home.was_different_in(@from.year_month()) { return :home_was_different }
  match @evened_use(home.logbook) {
    :about(own) => :by(own - middle, own)
    :lacks(month) => :not_covered(month)
  }
}

// A home whose totals are the middles, in each month that a bill has a day in, is never above or
// below.
pub proof fn a_middle_home_is_the_same(period: Period, logbook: Logbook, middles: [GroupMonth]) {
  require every month: YearMonth {
    if period.has_day_in(month) {
      monthly_use.use_in(logbook, month).whole() is some(used)
        and middle_for(middles, month) == used
    }
  }

  claim if period.evened_use(logbook) returns own and period.middle_in(middles) returns middle {
    own is :about(_) and own == middle
  }

  prove every day in period.from.day_number()..period.to.day_number() {
    part_on(month => monthly_use.use_in(logbook, month).whole(), day)
      == part_on(month => middle_for(middles, month), day)
  } by {
    a_day_has_one_month(Date.from_day_number(day).year_month(), day)
  }

  sum_same(
    range_list(period.from.day_number(), period.to.day_number()),
    day => part_on(month => monthly_use.use_in(logbook, month).whole(), day),
    day => part_on(month => middle_for(middles, month), day),
  )
}

// However short a period is, it has no middle unless three homes join the whole of each of its
// months.
pub proof fn a_middle_takes_three_homes(homes: [MeteredHome], period: Period, date: Date) {
  require period.from <= date < period.to
  claim if compare_all_months(homes) returns middles
      and period.middle_in(middles) returns :about(_) {
    homes.count(home => home.joins(date.year_month())) >= 3
  }

  months_follow_the_calendar(date, date.year_month())
}
