// What a home used between a bill's two dates, and about what the middle of its group did.
import time { Date }
import ./comparison { GroupMonth }
import ./daily_use { Tally, share, use_over }
import ./logbook { Logbook, ReadingDate }
import ./monthly_use { end_of, length_of, start_of }

pub const most_days = 366

// As between two readings, it runs from the start of `from` to the start of `to`.
pub data Period { from: ReadingDate, to: ReadingDate }
  where 1 <= to.day_number() - from.day_number() <= most_days

pub type BadDates = too_early | not_in_order | too_long

pub fn Period.new(from: Date, to: Date) -> Period {
  claim succeeds
    == (from.year >= 2000 and to.year >= 2000 and 1 <= to.day_number() - from.day_number() <= 366)
  claim if succeeds { result.from == from and result.to == to }

  first = ReadingDate.of(from) else fail BadDates.too_early
  second = ReadingDate.of(to) else fail BadDates.too_early
  days = time.days_between(from, to)
  if days < 1 { fail BadDates.not_in_order }
  if days > most_days { fail BadDates.too_long }
  Period { from: first, to: second }
}

pub fn Period.days(self) -> Int { time.days_between(@from, @to) }

pub fn Period.use_in(self, logbook: Logbook) -> Tally {
  use_over(logbook, @from.day_number(), @to.day_number())
}

// Adds up the period's days of the monthly middles, or returns none if a day's month has none.
//
// This mustn't be the middle of what each home used in the period. Anyone could ask for that a day
// at a time, and so learn a neighbor's daily use and the dates of their readings.
pub fn Period.middle_in(self, middles: [GroupMonth]) -> Int? {
  var total = 0
  for day in @from.day_number()..@to.day_number() { total += try middle_on(middles, day) }
  total
}

// A month's middle is spread as a home's use is between two readings.
fn middle_on(middles: [GroupMonth], day: Int) -> Int? {
  found = try middles.first_where(it => start_of(it.month) <= day < end_of(it.month))
  share(found.middle, length_of(found.month), day - start_of(found.month))
}
