// What a home used between a bill's two dates.
import time { Date }
import ./daily_use { Tally, use_over }
import ./logbook { Logbook, ReadingDate }

pub const most_days = 366

// As between two readings, it runs from the start of `from` to the start of `to`.
pub data Period { from: ReadingDate, to: ReadingDate }
  where 1 <= to.day_number() - from.day_number() <= most_days

pub type BadDates = too_early | not_in_order | too_long

pub fn Period.new(from: Date, to: Date) -> Period {
  claim succeeds
    == (from.year >= 2000 and to.year >= 2000 and 1 <= to.day_number() - from.day_number() <= 366)
  claim if succeeds { result.from == from and result.to == to }

  first = ReadingDate.of(from) else fail BadDates.too_early
  second = ReadingDate.of(to) else fail BadDates.too_early
  days = time.days_between(from, to)
  if days < 1 { fail BadDates.not_in_order }
  if days > most_days { fail BadDates.too_long }
  Period { from: first, to: second }
}

pub fn Period.days(self) -> Int { time.days_between(@from, @to) }

pub fn Period.use_in(self, logbook: Logbook) -> Tally {
  use_over(logbook, @from.day_number(), @to.day_number())
}
