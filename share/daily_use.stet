// Spreads the use between two readings evenly over the days, in whole kWh. A day is given by its
// number, as from `Date.day_number`.
import time { Date }
import ./logbook { Logbook, Reading, used_between }

pub fn day_of(reading: Reading) -> Int { reading.date.day_number() }

// The code and its claims both call `day_of`, so only this would notice if that were a day off.
pub proof fn a_reading_starts_its_day(reading: Reading, date: Date) {
  claim (day_of(reading) <= date.day_number()) == (reading.date <= date)
}

// Returns what the day at `index` gets, when `units` are spread over `days`. It's the running total
// that's rounded, so the units that are left over fall at even intervals, and not all in one month.
pub fn share(units: Int, days: Int, index: Int) -> Int {
  require units >= 0 and 0 <= index < days
  claim units / days <= result <= units / days + 1

  units * (index + 1) / days - units * index / days
}

// Returns the kWh used on this day, or none if the readings don't cover it.
pub fn use_on(logbook: Logbook, day: Int) -> Int? {
  claim (result is not none) == is_covered(logbook.readings, day)
  claim (result else 0) >= 0

  next = next_reading(logbook, day)
  if next == 0 or next == logbook.readings.size { return none }
  (earlier, later) = (logbook.readings[next - 1], logbook.readings[next])
  share(try used_between(earlier, later), day_of(later) - day_of(earlier), day - day_of(earlier))
}

// `used` is the kWh on the days that the readings cover, and `missing_days` counts the others.
pub data Tally { used: Int, missing_days: Size }

// The total, if no day is missing.
pub fn Tally.whole(self) -> Int? {
  if @missing_days == 0 { @used } else { none }
}

// Adds up the days from `from` up to `to`, which isn't included.
pub fn use_over(logbook: Logbook, from: Int, to: Int) -> Tally {
  claim result.used == sum_of_days(logbook, from, to)
  claim result.missing_days
    == range_list(from, to).count(day => not is_covered(logbook.readings, day))
  claim (result.missing_days == 0) == every day in from..to { is_covered(logbook.readings, day) }
  claim result.used >= 0

  var used = 0, missing_days = 0
  for day in from..to {
    match use_on(logbook, day) {
      some(units) => used += units
      none => missing_days += 1
    }
  }

  Tally { used, missing_days }
}

// Returns the position of the first reading that was made after this day.
pub fn next_reading(logbook: Logbook, day: Int) -> Int {
  claim 0 <= result <= logbook.readings.size
  claim every i, reading in logbook.readings { (i < result) == (day_of(reading) <= day) }

  logbook.readings.partition_point(reading => day_of(reading) <= day)
}

// A day is covered when it's between two readings, and the use between those is known.
pub spec fn is_covered(readings: [Reading], day: Int) -> Bool {
  any i in 1..readings.size {
    day_of(readings[i - 1]) <= day < day_of(readings[i])
      and used_between(readings[i - 1], readings[i]) is not none
  }
}

// The sum of the days from `from` up to `to`, which isn't included.
pub spec fn sum_of_days(logbook: Logbook, from: Int, to: Int) -> Int {
  range_list(from, to).sum(day => use_on(logbook, day) else 0)
}

// The days between two neighboring readings add up to exactly the difference between them.
pub proof fn days_add_up(logbook: Logbook, i: Int) {
  require 1 <= i < logbook.readings.size

  spec earlier = logbook.readings[i - 1]
  spec later = logbook.readings[i]
  claim if used_between(earlier, later) is some(units) {
    sum_of_days(logbook, day_of(earlier), day_of(later)) == units
  }

  if used_between(earlier, later) is some(units) { running_total(logbook, i, units, day_of(later)) }
}

// Partway from one reading to the next, the days so far add up to their part of the whole, rounded
// down.
proof fn running_total(logbook: Logbook, i: Int, units: Int, day: Int) {
  require 1 <= i < logbook.readings.size
  require used_between(logbook.readings[i - 1], logbook.readings[i]) == units

  spec from = day_of(logbook.readings[i - 1])
  spec to = day_of(logbook.readings[i])

  require from <= day <= to

  claim sum_of_days(logbook, from, day) == units * (day - from) / (to - from)

  decreases day - from

  if day > from {
    running_total(logbook, i, units, day - 1)
    prove next_reading(logbook, day - 1) == i
    prove use_on(logbook, day - 1) == share(units, to - from, day - 1 - from)
  }
}

// None of the days between two neighboring readings gets more than one unit above another.
pub proof fn days_are_even(logbook: Logbook, i: Int, day: Int, other_day: Int) {
  require 1 <= i < logbook.readings.size
  require day_of(logbook.readings[i - 1]) <= day < day_of(logbook.readings[i])
  require day_of(logbook.readings[i - 1]) <= other_day < day_of(logbook.readings[i])
  claim (use_on(logbook, day) else 0) <= (use_on(logbook, other_day) else 0) + 1
}
