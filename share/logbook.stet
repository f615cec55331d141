// A home's meter readings, and what it takes for them to make sense together.
import time { Date }

pub type MeterNumber = Int
  where 0 <= it <= 99_999_999, "Enter a whole number of up to eight digits."

// The limit catches a mistyped year, such as 0027.
pub type ReadingDate = Date where it.year >= 2000, "Enter a date in 2000 or later."

pub type Note = Text where it.char_count() <= 120, "Keep the note to 120 characters."

// `old_number` is the last that the old meter showed, or none if nobody saw it.
pub data Replacement { old_number: MeterNumber? }

// A reading counts as made at the start of its day. If the meter was replaced that day, `number` is
// the new meter's.
pub data Reading {
  date: ReadingDate,
  number: MeterNumber,
  replacement: Replacement? = none,
  note: Note = "",
}

// Two readings that agree in all of this are the same reading, whatever their notes.
fn Reading.facts(self) -> (Date, Int, Replacement?) { (@date, @number, @replacement) }

// Leaves out each row that's the same as a saved reading, or as an earlier row.
pub fn without_repeats(rows: [Reading], saved: [Reading] = []) -> List<Reading> {
  claim every it in result { is_first_among(rows, it) }
  claim every row in rows {
    (any it in saved { are_alike(it, row) }) or any it in result { are_alike(it, row) }
  }

  var known = Set.of(saved.map(it => it.facts())), fresh = List<Reading>()
  for at, row in rows {
    invariant every earlier in rows[..at] { known.has(earlier.facts()) }
    invariant every facts in known {
      (any it in saved { it.facts() == facts }) or any it in fresh { it.facts() == facts }
    }

    if known.add(row.facts()) { fresh.push(row) }
  }

  fresh
}

pub spec fn are_alike(one: Reading, other: Reading) -> Bool {
  one.date == other.date and one.number == other.number and one.replacement == other.replacement
}

// It's one of the rows, note and all, and no row before it is alike.
pub spec fn is_first_among(rows: [Reading], reading: Reading) -> Bool {
  any i, row in rows {
    row == reading and every j in 0..i { not are_alike(rows[j], reading) }
  }
}

// Returns the kWh used from one reading to the next, or none if that can't be known.
pub fn used_between(earlier: Reading, later: Reading) -> Int? {
  // Numbers from two different meters are never subtracted from each other.
  claim if later.replacement is none { result == later.number - earlier.number }
  claim if later.replacement is some(swap) {
    if swap.old_number is some(last) { result == last - earlier.number } else { result is none }
  }

  replacement = later.replacement else return later.number - earlier.number
  (try replacement.old_number) - earlier.number
}

pub fn can_follow(earlier: Reading, later: Reading) -> Bool {
  // An ordinary next reading always can.
  claim if later.replacement is none
      and earlier.date < later.date
      and earlier.number <= later.number {
    result
  }

  earlier.date.day_number() < later.date.day_number() and (used_between(earlier, later) else 0) >= 0
}

pub fn are_in_order(readings: [Reading]) -> Bool {
  claim result == every i in 1..readings.size { can_follow(readings[i - 1], readings[i]) }

  for i in 1..readings.size {
    if not can_follow(readings[i - 1], readings[i]) { return false }
  }

  true
}

pub data Logbook { readings: List<Reading> = [] } where are_in_order(readings)

// The type and the code both call `can_follow`, so this says what that has to mean.
pub proof fn meters_only_run_forward(logbook: Logbook, i: Int) {
  require 1 <= i < logbook.readings.size

  spec earlier = logbook.readings[i - 1]
  spec later = logbook.readings[i]
  claim earlier.date < later.date
  claim if later.replacement is none { earlier.number <= later.number }
  claim if later.replacement?.old_number is some(last) { earlier.number <= last }
}

pub proof fn a_date_has_one_reading(logbook: Logbook) {
  claim every i, one in logbook.readings {
    every j, other in logbook.readings { i == j or one.date != other.date }
  }
}

// Two neighboring readings that can't both be right.
pub data Conflict { earlier: Reading, later: Reading }

// Puts the readings in order, or fails with the first Conflict among them.
pub fn Logbook.new(readings: [Reading]) -> Logbook {
  claim if succeeds { is_permutation(result.readings, readings) }
  claim if are_in_order(readings) { succeeds }

  sorted = readings.sorted_by(reading => reading.date.day_number())

  // Sorting leaves readings that are already in order as they are.
  prove if are_in_order(readings) { sorted == readings }
  for i in 1..sorted.size {
    (earlier, later) = (sorted[i - 1], sorted[i])
    if not can_follow(earlier, later) { fail Conflict { earlier, later } }
  }

  Logbook { readings: sorted }
}

pub fn Logbook.reading_on(self, date: Date) -> Reading? {
  @readings.first_where(reading => reading.date == date)
}

pub fn Logbook.all_but(self, date: Date) -> List<Reading> {
  claim result.size >= @readings.size - 1

  proof a_date_has_one_reading(self)
  @readings.filter(reading => reading.date != date)
}

// Whether this is a replacement that has readings on both sides, which would be taken for one
// meter's without it.
pub fn Logbook.separates_meters(self, reading: Reading) -> Bool {
  reading.replacement is not none
    and @readings.any(other => other.date < reading.date)
    and @readings.any(other => other.date > reading.date)
}

// Whether another reading is between these two dates, in either order.
pub fn Logbook.has_reading_between(self, one: Date, other: Date) -> Bool {
  @readings.any(reading => one < reading.date < other or other < reading.date < one)
}

// Whether the meter was replaced between these two dates, in either order.
pub fn Logbook.has_replacement_between(self, one: Date, other: Date) -> Bool {
  @readings.any(
    it => it.replacement is not none and (one < it.date < other or other < it.date < one)
  )
}
