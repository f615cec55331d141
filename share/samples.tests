// Dates and readings for the tests in every folder.
import time { Date, YearMonth }
import ./comparison { MeteredHome }
import ./logbook { Logbook, MeterNumber, Reading, Replacement }

pub fn day(text: Str) -> Date { Date.parse(text) else panic("that isn't a date") }

pub fn month_of(text: Str) -> YearMonth { YearMonth.parse(text) else panic("that isn't a month") }

pub fn reading(date: Str, number: MeterNumber, note: Str = "") -> Reading {
  Reading { date: day(date), number, note }
}

pub fn replaced(date: Str, old_number: MeterNumber?, new_number: MeterNumber) -> Reading {
  Reading { date: day(date), number: new_number, replacement: Replacement { old_number } }
}

// What a meter shows on the first of this month, and of each month after it.
pub fn on_firsts(month: Str, numbers: [Int]) -> List<Reading> {
  List.filled_by(numbers.size, i => Reading {
    date: month_of(month).first_day().plus_months(i) else never,
    number: numbers[i],
  })
}

// This home uses 310 kWh in December 2025, and 40% more in January.
pub fn read_monthly() -> List<Reading> { on_firsts("2025-12", [1000, 1310, 1744]) }

// This home uses 20 kWh a day in December 2025, and 10 in January and February.
pub fn light_january() -> List<Reading> { on_firsts("2025-12", [0, 620, 930, 1210]) }

pub fn anns_spring() -> List<Reading> {
  [
    reading("2026-03-01", 1000), reading("2026-03-15", 1420), reading("2026-04-14", 2170),
    reading("2026-06-01", 3130),
  ]
}

// The same, but that her meter was replaced on April 14.
pub fn anns_two_meters(old_number: MeterNumber?) -> List<Reading> {
  anns_spring()[..2] + [replaced("2026-04-14", old_number, 0), reading("2026-06-01", 960)]
}

// Readings on the first of October to January, in the winters from 2024 and 2025. Each list has the
// use in October, November and December. The months in between take 3,000 kWh.
pub fn two_winters(earlier: [Int], later: [Int]) -> List<Reading> {
  uses = earlier + [3000] + later
  numbers = List.filled_by(8, i => uses[..i].sum())
  on_firsts("2024-10", numbers[..4]) + on_firsts("2025-10", numbers[4..])
}

pub fn anns_winters() -> List<Reading> { two_winters([400, 500, 600], [380, 500, 610]) }

// A home that uses `earlier` on each day of 2024, and all that a meter can show on each day of
// 2025, with a new meter each day.
pub fn extreme(earlier: fn(Date) -> MeterNumber) -> MeteredHome {
  readings = day("2024-01-01").through(day("2026-01-01")).map(date => {
    eve = date.plus_days(-1) else never
    old_number = if eve.year == 2025 { 99_999_999 } else { earlier(eve) }
    Reading { date, number: 0, replacement: Replacement { old_number } }
  })

  MeteredHome { logbook: Logbook(readings) }
}
