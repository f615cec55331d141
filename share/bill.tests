import ./comparison { MeteredHome, compare_all_months }
import ./logbook { Reading }
import ./samples { anns_spring, anns_two_meters, day, month_of, on_firsts, reading }

fn period(from: Str, to: Str) -> Period { Period(day(from), day(to)) }

fn lacks(month: Str) -> Evened { :lacks(month_of(month)) }

// The middles of a home that has these readings, Bo's and Cy's.
fn middles_with(readings: [Reading]) -> List<GroupMonth> {
  homes: List<List<Reading>> = [
    readings.list(),
    on_firsts("2026-03", [0, 620, 1070, 1380]),
    on_firsts("2026-03", [0, 310, 550, 705]),
  ]
  compare_all_months(homes.map(it => MeteredHome { logbook: Logbook(it) }))
}

test "a period has 1 to 366 days, from the year 2000 on" {
  expect period("2000-01-01", "2000-01-02").days() == 1
  expect period("2025-06-01", "2026-06-02").days() == 366
  expect period("9998-12-31", "9999-12-31").days() == 365
  expect period("2026-03-15", "2026-03-15") fails BadDates.not_in_order
  expect period("2026-04-14", "2026-03-15") fails BadDates.not_in_order
  expect period("1999-12-31", "2000-01-31") fails BadDates.too_early
  expect period("2026-03-15", "0026-04-14") fails BadDates.too_early
  expect period("2025-06-01", "2026-06-03") fails BadDates.too_long
}

test "a period's use is the sum of its days, across readings and a replacement" {
  book = Logbook(each(anns_spring(), anns_two_meters(2170)))
  expect period("2026-03-15", "2026-04-14").use_in(book).whole() == 750
  expect period("2026-03-01", "2026-04-01").use_in(book).whole() == 845
  expect period("2026-03-10", "2026-03-20").use_in(book).whole() == 275
  expect period("2026-03-20", "2026-05-10").use_in(book).whole() == 1145
  expect period("2026-03-10", "2026-05-10").use_in(book).whole() == 1420
}

test "days are missing before the first reading, from the last on, and up to an unseen number" {
  (book, unseen) = (Logbook(anns_spring()), Logbook(anns_two_meters(none)))
  expect period("2025-06-01", "2026-06-02").use_in(book).missing_days == 274
  expect period("2026-05-20", "2026-06-10").use_in(book).missing_days == 9
  expect period("2026-03-10", "2026-05-10").use_in(unseen).missing_days == 30
  expect period("2026-03-10", "2026-05-10").use_in(Logbook {}).missing_days == 61
}

test "no unit is lost or gained where two periods meet, on any day" {
  book = Logbook([reading("2024-02-10", 0), reading("2024-03-03", 101), reading("2024-03-20", 108)])
  (from, to) = (day("2024-02-10"), day("2024-03-20"))
  between = from.plus_days(each(1..39)) else never
  expect Period(from, between).use_in(book).used + Period(between, to).use_in(book).used == 108
}

test "a period's middle is its part of each month's, and takes one for every day" {
  middles = middles_with(anns_spring())
  expect period("2026-03-15", "2026-04-14").middle_in(middles) == :about(535)
  expect period("2026-03-01", "2026-04-01").middle_in(middles) == :about(620)
  expect period("2026-03-10", "2026-05-10").middle_in(middles) == :about(980)
  expect period("2026-05-31", "2026-06-01").middle_in(middles) == :about(10)
  expect period("2026-05-31", "2026-06-02").middle_in(middles) == lacks("2026-06")
  expect period("2026-02-28", "2026-03-02").middle_in(middles) == lacks("2026-02")
  expect period("2026-03-15", "2026-05-10").middle_in([middles[0], middles[2]]) == lacks("2026-04")
  expect period("2025-03-15", "2025-04-14").middle_in(middles) == lacks("2025-03")
}

test "the middle home, if it's read on each first, is never a kWh off the middle" {
  readings = on_firsts("2026-03", [0, 400, 777])
  from = day("2026-03-01").plus_days(each(0..40)) else never
  bill = Period(from, from.plus_days(17) else never)
  used = bill.use_in(Logbook(readings)).whole() else never
  expect bill.middle_in(middles_with(readings)) == :about(used)
}

test "a home's evened use is its part of each month's total, and takes every day of those months" {
  (book, unseen) = (Logbook(anns_spring()), Logbook(anns_two_meters(none)))
  expect period("2026-03-15", "2026-04-14").evened_use(book) == :about(464 + 288)
  expect period("2026-03-01", "2026-04-01").evened_use(book) == :about(845)
  expect period("2026-05-31", "2026-06-01").evened_use(book) == :about(20)
  expect period("2026-05-31", "2026-06-02").evened_use(book) == lacks("2026-06")
  expect period("2026-04-20", "2026-05-10").evened_use(unseen) == lacks("2026-04")
  expect period("2000-01-01", "2000-01-02").evened_use(book) == lacks("2000-01")
  expect period("9999-12-30", "9999-12-31").evened_use(book) == lacks("9999-12")
}

test "a difference is from the evened use, unless the home was different or misses a month" {
  (home, spring) =
    (MeteredHome { logbook: Logbook(anns_spring()) }, period("2026-03-15", "2026-04-14"))
  expect spring.difference(home, 535) == :by(217, 752)
  expect spring.difference(MeteredHome { ..home, since: day("2026-03-01") }, 800) == :by(-48, 752)

  summer = period("2026-05-20", "2026-06-10")
  expect summer.difference(home, 535) == :not_covered(month_of("2026-06"))
  expect summer.difference(MeteredHome { ..home, since: day("2026-05-02") }, 535)
    == :home_was_different
}

type Gap = Int where 1 <= it <= 60
type Steps = List<(Gap, u16)> where it.size <= 12

// Readings on any days and of any use, which cover at least January through November of 2024.
fn uneven_readings(steps: Steps) -> Logbook {
  var readings: List<Reading> = [reading("2024-01-01", 0)]
  for (gap, used) in steps.map(((gap, used)) => (Int(gap), Int(used))) + [(335, 5000)] {
    last = readings.last() else never
    readings.push(Reading { date: last.date.plus_days(gap) else never, number: last.number + used })
  }

  Logbook(readings)
}

type Days = Int where 1 <= it <= 160

test "of three homes that read the same, none is above or below, whenever they read" (
  steps: Steps,
  start: Days,
  days: Days,
) {
  book = uneven_readings(steps)
  middles = compare_all_months(List.filled(3, MeteredHome { logbook: book }))
  from = day("2023-12-31").plus_days(start) else never
  bill = Period(from, from.plus_days(days) else never)
  expect bill.middle_in(middles) is :about(middle) and bill.evened_use(book) == :about(middle)
}

type Start = Int where 0 <= it <= 500
type Length = Int where 1 <= it <= 366

// The model goes a month at a time, and rounds nothing.
test "a middle is within a kWh of the months' exact parts" (
  start: Start,
  days: Length,
  sizes: [u32; 30],
  without: u8,
) {
  months = month_of("2023-11").through(month_of("2026-04"))
  middles = List
    .filled_by(30, i => GroupMonth { month: months[i], homes: 3, middle: sizes[i] })
    .filter(it => it.month != months.get(without))
  from = day("2023-11-01").plus_days(start) else never
  dates = from.through(from.plus_days(days - 1) else never)
  found = Period(from, from.plus_days(days) else never).middle_in(middles)
  if dates.any(date => date.year_month() == months.get(without)) {
    expect found == :lacks(months[without])
    return
  }

  exact = middles.sum(it => {
    taken = dates.count(date => date.year_month() == it.month)
    F64(it.middle * taken) / F64(it.month.last_day().day)
  })

  expect found is :about(units) and (F64(units) - exact).abs() < 1.0
}
