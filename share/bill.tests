import ./logbook { Reading, day, reading, replaced }

fn period(from: Str, to: Str) -> Period { Period(day(from), day(to)) }

pub fn anns_spring() -> List<Reading> {
  [
    reading("2026-03-01", 1000), reading("2026-03-15", 1420), reading("2026-04-14", 2170),
    reading("2026-06-01", 3130),
  ]
}

// The same, but that her meter was replaced on April 14.
pub fn anns_two_meters(old_number: logbook.MeterNumber?) -> List<Reading> {
  anns_spring()[..2] + [replaced("2026-04-14", old_number, 0), reading("2026-06-01", 960)]
}

test "a period has 1 to 366 days, from the year 2000 on" {
  expect period("2000-01-01", "2000-01-02").days() == 1
  expect period("2025-06-01", "2026-06-02").days() == 366
  expect period("9998-12-31", "9999-12-31").days() == 365
  expect period("2026-03-15", "2026-03-15") fails BadDates.not_in_order
  expect period("2026-04-14", "2026-03-15") fails BadDates.not_in_order
  expect period("1999-12-31", "2000-01-31") fails BadDates.too_early
  expect period("2026-03-15", "0026-04-14") fails BadDates.too_early
  expect period("2025-06-01", "2026-06-03") fails BadDates.too_long
}

test "a period's use is the sum of its days, across readings and a replacement" {
  book = Logbook(each(anns_spring(), anns_two_meters(2170)))
  expect period("2026-03-15", "2026-04-14").use_in(book).whole() == 750
  expect period("2026-03-01", "2026-04-01").use_in(book).whole() == 845
  expect period("2026-03-10", "2026-03-20").use_in(book).whole() == 275
  expect period("2026-03-20", "2026-05-10").use_in(book).whole() == 1145
  expect period("2026-03-10", "2026-05-10").use_in(book).whole() == 1420
}

test "days are missing before the first reading, from the last on, and up to an unseen number" {
  (book, unseen) = (Logbook(anns_spring()), Logbook(anns_two_meters(none)))
  expect period("2025-06-01", "2026-06-02").use_in(book).missing_days == 274
  expect period("2026-05-20", "2026-06-10").use_in(book).missing_days == 9
  expect period("2026-03-10", "2026-05-10").use_in(unseen).missing_days == 30
  expect period("2026-03-10", "2026-05-10").use_in(Logbook {}).missing_days == 61
}

test "no unit is lost or gained where two periods meet, on any day" {
  book = Logbook([reading("2024-02-10", 0), reading("2024-03-03", 101), reading("2024-03-20", 108)])
  (from, to) = (day("2024-02-10"), day("2024-03-20"))
  between = from.plus_days(each(1..39)) else never
  expect Period(from, between).use_in(book).used + Period(between, to).use_in(book).used == 108
}
