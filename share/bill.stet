// What a home used between a bill's two dates, and about what the middle of its group did.
import time { Date, YearMonth }
import ./calendar {
  a_day_has_one_month, end_of, length_of, months_are_in_order, months_follow_the_calendar, start_of,
}
import ./comparison { GroupMonth, MeteredHome, compare_all_months, middle_for }
import ./daily_use { Tally, is_covered, share, sum_of_days, use_over }
import ./logbook { Logbook, ReadingDate, used_between }
import ./monthly_use

pub const most_days = 366

// As between two readings, it runs from the start of `from` to the start of `to`.
pub data Period { from: ReadingDate, to: ReadingDate }
  where 1 <= to.day_number() - from.day_number() <= most_days

pub type BadDates = too_early | not_in_order | too_long

pub fn Period.new(from: Date, to: Date) -> Period {
  claim succeeds
    == (from.year >= 2000 and to.year >= 2000 and 1 <= to.day_number() - from.day_number() <= 366)
  claim if succeeds { result.from == from and result.to == to }

  first = ReadingDate.of(from) else fail BadDates.too_early
  second = ReadingDate.of(to) else fail BadDates.too_early
  days = time.days_between(from, to)
  if days < 1 { fail BadDates.not_in_order }
  if days > most_days { fail BadDates.too_long }
  Period { from: first, to: second }
}

pub fn Period.days(self) -> Int { time.days_between(@from, @to) }

pub fn Period.use_in(self, logbook: Logbook) -> Tally {
  spec from = @from.day_number()
  spec to = @to.day_number()
  claim result.used == sum_of_days(logbook, from, to)
  claim result.missing_days
    == range_list(from, to).count(day => not is_covered(logbook.readings, day))

  use_over(logbook, @from.day_number(), @to.day_number())
}

// Two periods that meet add up to the whole, which has a total just when both of them do.
pub proof fn periods_add_up(logbook: Logbook, first: Period, second: Period, both: Period) {
  require both.from == first.from and first.to == second.from and second.to == both.to
  claim match (first.use_in(logbook).whole(), second.use_in(logbook).whole()) {
    (some(earlier), some(later)) => both.use_in(logbook).whole() == earlier + later
    else => both.use_in(logbook).whole() is none
  }
}

// From one reading to the next, the total is the one that the Readings screen lists, if it has one.
pub proof fn a_period_agrees_with_its_readings(logbook: Logbook, i: Int, period: Period) {
  require 1 <= i < logbook.readings.size
  require period.from == logbook.readings[i - 1].date and period.to == logbook.readings[i].date
  claim period.use_in(logbook).whole() == used_between(logbook.readings[i - 1], logbook.readings[i])

  daily_use.days_add_up(logbook, i)
}

// `lacks` has the earliest of a period's months that has no total.
pub type Evened = about(Int) | lacks(YearMonth)

// Evens out the monthly middles.
//
// This mustn't be the middle of what each home used in the period. Anyone could ask for that a day
// at a time, and so learn a neighbor's daily use and the dates of their readings.
pub fn Period.middle_in(self, middles: [GroupMonth]) -> Evened {
  claim @evens_to(result, month => middle_for(middles, month))

  // A calendar month gets exactly the middle that's in its row.
  claim every month: YearMonth {
    if @is_just(month) { result == unspread(month, middle_for(middles, month)) }
  }

  @even_out(month => middle_for(middles, month))
}

// The home's own figure that's set against the middle. Its real use won't do, since a cold week
// that every home had would count in full there, and only in part in the middle.
pub fn Period.evened_use(self, logbook: Logbook) -> Evened {
  claim @evens_to(result, month => monthly_use.use_in(logbook, month).whole())

  // A calendar month gets exactly the total that's in its row.
  claim every month: YearMonth {
    if @is_just(month) {
      result == unspread(month, monthly_use.use_in(logbook, month).whole())
    }
  }

  @even_out(month => monthly_use.use_in(logbook, month).whole())
}

// Spreads each month's total as the use between two readings is, and adds up the period's days.
fn Period.even_out(self, total_of: fn(YearMonth) -> Int?) -> Evened {
  claim @evens_to(result, total_of)
  claim every month: YearMonth {
    if @is_just(month) { result == unspread(month, total_of(month)) }
  }

  prove every month: YearMonth {
    if total_of(month) is some(total) {
      sum_of_parts(total_of, start_of(month), end_of(month)) == total
    }
  } by {
    if total_of(month) is some(total) { running_total(total_of, month, total, end_of(month)) }
  }

  (from, to) = (@from.day_number(), @to.day_number())
  var sum = 0, next = from
  while next < to {
    invariant from <= next <= to and sum == sum_of_parts(total_of, from, next)
    invariant every month: YearMonth {
      if @has_day_in(month) and start_of(month) < next and from < next {
        total_of(month) is not none
      }
    }

    decreases to - next

    month = Date.from_day_number(next).year_month()
    proof a_day_has_one_month(month, next)
    prove every it: YearMonth {
      if it < month { end_of(it) <= start_of(month) }
    } by {
      months_are_in_order(it, month)
    }

    prove every it: YearMonth {
      if month < it { end_of(month) <= start_of(it) }
    } by {
      months_are_in_order(month, it)
    }

    total = total_of(month) else return :lacks(month)
    end = min(to, end_of(month))
    for day in next..end {
      invariant sum == sum_of_parts(total_of, from, day)

      proof a_day_has_one_month(month, day)
      sum += share(total, length_of(month), day - start_of(month))
    }

    next = end
  }

  :about(sum)
}

// There's a figure just when each of the period's months has a total.
spec fn Period.evens_to(self, evened: Evened, total_of: fn(YearMonth) -> Int?) -> Bool {
  match evened {
    :about(sum) => sum == sum_of_parts(total_of, @from.day_number(), @to.day_number())
      and every month: YearMonth {
        if @has_day_in(month) { total_of(month) is not none }
      }
    :lacks(first) => @has_day_in(first) and total_of(first) is none and every month: YearMonth {
      if @has_day_in(month) and month < first { total_of(month) is not none }
    }
  }
}

spec fn Period.has_day_in(self, month: YearMonth) -> Bool {
  start_of(month) < @to.day_number() and @from.day_number() < end_of(month)
}

spec fn Period.is_just(self, month: YearMonth) -> Bool {
  @from.day_number() == start_of(month) and @to.day_number() == end_of(month)
}

// What a period of just one month evens out to.
spec fn unspread(month: YearMonth, total: Int?) -> Evened {
  if total is some(units) { :about(units) } else { :lacks(month) }
}

spec fn sum_of_parts(total_of: fn(YearMonth) -> Int?, from: Int, to: Int) -> Int {
  range_list(from, to).sum(day => part_on(total_of, day))
}

spec fn part_on(total_of: fn(YearMonth) -> Int?, day: Int) -> Int {
  number = time.DayNumber.of(day) else return 0
  month = Date.from_day_number(number).year_month()
  total = total_of(month) else return 0
  part_before(total, month, day + 1) - part_before(total, month, day)
}

// The part of a month's total that falls before this day, rounded down.
spec fn part_before(total: Int, month: YearMonth, day: Int) -> Int {
  total * (day - start_of(month)) / length_of(month)
}

proof fn running_total(total_of: fn(YearMonth) -> Int?, month: YearMonth, total: Int, day: Int) {
  require total_of(month) == total and start_of(month) <= day <= end_of(month)
  claim sum_of_parts(total_of, start_of(month), day) == part_before(total, month, day)

  decreases day - start_of(month)

  if day > start_of(month) {
    running_total(total_of, month, total, day - 1)
    a_day_has_one_month(month, day - 1)
  }
}

// A home whose totals are the middles, in each month that a bill has a day in, is never above or
// below.
pub proof fn a_middle_home_is_the_same(period: Period, logbook: Logbook, middles: [GroupMonth]) {
  require every month: YearMonth {
    if period.has_day_in(month) {
      monthly_use.use_in(logbook, month).whole() is some(used)
        and middle_for(middles, month) == used
    }
  }

  claim if period.evened_use(logbook) returns own and period.middle_in(middles) returns middle {
    own is :about(_) and own == middle
  }

  prove every day in period.from.day_number()..period.to.day_number() {
    part_on(month => monthly_use.use_in(logbook, month).whole(), day)
      == part_on(month => middle_for(middles, month), day)
  } by {
    a_day_has_one_month(Date.from_day_number(day).year_month(), day)
  }

  sum_same(
    range_list(period.from.day_number(), period.to.day_number()),
    day => part_on(month => monthly_use.use_in(logbook, month).whole(), day),
    day => part_on(month => middle_for(middles, month), day),
  )
}

// However short a period is, it has no middle unless three homes join the whole of each of its
// months.
pub proof fn a_middle_takes_three_homes(homes: [MeteredHome], period: Period, date: Date) {
  require period.from <= date < period.to
  claim if compare_all_months(homes) returns middles
      and period.middle_in(middles) returns :about(_) {
    homes.count(home => home.joins(date.year_month())) >= 3
  }

  months_follow_the_calendar(date, date.year_month())
}
