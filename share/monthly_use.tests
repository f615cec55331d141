import ./calendar { length_of }
import ./logbook { Reading, Replacement }
import ./samples { month_of, reading, replaced }

test "a reading on the first of the next month completes a month, and one on its last day doesn't" {
  (march, first) = (month_of("2026-03"), reading("2026-03-01", 0))
  expect use_in(Logbook([first, reading("2026-04-01", 310)]), march)
    == Tally { used: 310, missing_days: 0 }
  expect use_in(Logbook([first, reading("2026-03-31", 300)]), march)
    == Tally { used: 300, missing_days: 1 }
}

test "two readings can cover several months, across a new year and a leap day" {
  book = Logbook([reading("2023-12-22", 0), reading("2024-03-11", 800)])
  expect use_in(book, month_of("2023-12")) == Tally { used: 100, missing_days: 21 }
  expect use_in(book, month_of("2024-01")) == Tally { used: 310, missing_days: 0 }
  expect use_in(book, month_of("2024-02")) == Tally { used: 290, missing_days: 0 }
  expect use_in(book, month_of("2024-03")) == Tally { used: 100, missing_days: 21 }
}

test "February has a leap day in 2000, but not in 2100" {
  (year, days) = each((2000, 29), (2100, 28))
  book = Logbook([reading("{year}-02-01", 0), reading("{year}-02-28", 270)])
  expect use_in(book, month_of("{year}-02")) == Tally { used: 270, missing_days: days - 27 }
}

test "a gap in the middle of a month leaves it incomplete" {
  book = Logbook([
    reading("2026-03-01", 0),
    reading("2026-03-10", 90),
    replaced("2026-03-12", none, 0),
    reading("2026-04-01", 200),
  ])
  expect use_in(book, month_of("2026-03")) == Tally { used: 290, missing_days: 2 }
}

type Wait = Int where 1 <= it <= 70
type MeterEvent = kept | swapped(start: u16) | swapped_unseen(start: u16)
data Visit { days_later: Wait, used: u16, event: MeterEvent }

test "the months together have every known unit, and every known day" (visits: List<Visit>) {
  var last = reading("2023-11-17", 500), known_units = 0, known_days = 0
  var readings: List<Reading> = [last]
  for visit in visits {
    date = last.date.plus_days(visit.days_later) else never
    shown = last.number + visit.used
    last = match visit.event {
      :kept => Reading { date, number: shown }
      :swapped(start) => Reading {
        date,
        number: start,
        replacement: Replacement { old_number: shown },
      }
      :swapped_unseen(start) => Reading {
        date,
        number: start,
        replacement: Replacement { old_number: none },
      }
    }

    readings.push(last)
    if visit.event is not :swapped_unseen(_) {
      known_units += visit.used
      known_days += visit.days_later
    }
  }

  (book, months) =
    (Logbook(readings.reversed()), month_of("2023-11").through(last.date.year_month()))
  expect months.sum(month => use_in(book, month).used) == known_units
  expect months.sum(month => length_of(month) - use_in(book, month).missing_days) == known_days
}
