// What readings.stet needs to prove that a correction or a deletion doesn't mix up two meters.
import time { Date }
import ../share/logbook { Logbook, Reading }

// The reading of `from` has moved to `to`, and no reading is on another meter than it was.
pub spec fn keeps_each_on_its_meter(
  before: [Reading],
  after: [Reading],
  from: Date,
  to: Date,
) -> Bool {
  every it in before {
    meter_on(after, if it.date == from { to } else { it.date }) == meter_on(before, it.date)
  }
}

// Which meter the home had on this date, counting its first as 0.
spec fn meter_on(readings: [Reading], date: Date) -> Int {
  readings.count(it => it.replacement is not none and it.date <= date)
}

// Any two readings that were from different meters still are, so their numbers aren't subtracted.
// This is about all but the reading that was changed.
pub spec fn keeps_meters_apart(before: [Reading], after: [Reading], changed: Date) -> Bool {
  every earlier in before {
    every later in before {
      if earlier.date != changed
          and later.date != changed
          and is_replaced_between(before, earlier.date, later.date) {
        is_replaced_between(after, earlier.date, later.date)
      }
    }
  }
}

spec fn is_replaced_between(readings: [Reading], from: Date, to: Date) -> Bool {
  any it in readings { it.replacement is not none and from < it.date <= to }
}

pub proof fn deleting_keeps_meters_apart(before: Logbook, after: Logbook, deleted: Reading) {
  require before.readings.has(deleted)
  require every it in before.readings { it.date == deleted.date or after.readings.has(it) }
  require not before.separates_meters(deleted)
  claim keeps_meters_apart(before.readings, after.readings, deleted.date)

  logbook.a_date_has_one_reading(before)
}

pub proof fn moving_keeps_meters_apart(
  before: Logbook,
  after: Logbook,
  saved: Reading,
  moved: Reading,
) {
  require before.readings.has(saved) and after.readings.has(moved)
  require every it in before.readings { it.date == saved.date or after.readings.has(it) }
  require if saved.replacement is not none {
    moved.replacement is not none and passes_no_reading(before.readings, saved.date, moved.date)
  }

  claim keeps_meters_apart(before.readings, after.readings, saved.date)

  logbook.a_date_has_one_reading(before)
}

pub proof fn moving_keeps_each_on_its_meter(
  before: Logbook,
  after: Logbook,
  saved: Reading,
  moved: Reading,
) {
  spec others = before.readings.filter(it => it.date != saved.date)

  require before.readings.has(saved) and is_permutation(after.readings, others + [moved])
  require (saved.replacement is none) == (moved.replacement is none)
  require every it in others {
    if it.replacement is not none or saved.replacement is not none {
      it.date != moved.date and (it.date < saved.date) == (it.date < moved.date)
    }
  }

  claim keeps_each_on_its_meter(before.readings, after.readings, saved.date, moved.date)

  logbook.a_date_has_one_reading(before)
  prove every date: Date {
    meter_on(before.readings, date) == meter_on(others, date) + meter_on([saved], date)
  }

  prove every date: Date {
    meter_on(after.readings, date) == meter_on(others, date) + meter_on([moved], date)
  }

  prove meter_on(others, saved.date) == meter_on(others, moved.date)
}

pub spec fn passes_no_reading(readings: [Reading], from: Date, to: Date) -> Bool {
  every other in readings {
    other.date == from or (other.date < from) == (other.date < to)
  }
}

// If they made a logbook together, the reading that was added has a date of its own.
pub proof fn added_date_was_free(book: Logbook, others: [Reading], added: Reading) {
  require is_permutation(book.readings, others + [added])
  claim every it in others { it.date != added.date }

  logbook.a_date_has_one_reading(book)
}
