import ./samples { day, reading, replaced }

fn days_from(readings: [Reading], first: Str, count: Int) -> List<Int?> {
  book = Logbook(readings)
  List.filled_by(count, i => use_on(book, day(first).day_number() + i))
}

test "the units that are left over fall at even intervals" {
  readings = [reading("2027-01-02", 100), reading("2027-01-06", 110)]
  expect days_from(readings, "2027-01-01", 6) == [none, some(2), some(3), some(2), some(3), none]
}

test "a day with no use is still covered" {
  readings = [reading("2027-01-01", 100), reading("2027-01-03", 101)]
  expect days_from(readings, "2027-01-01", 2) == [some(0), some(1)]
  expect days_from([], "2027-01-01", 1) == [none]
}

test "use is counted on the old meter up to a replacement, and on the new one after it" {
  readings = [reading("2027-01-01", 900), replaced("2027-01-03", 920, 5), reading("2027-01-04", 12)]
  expect days_from(readings, "2027-01-01", 3) == [some(10), some(10), some(7)]
}

test "without the old meter's last number the days are unknown, even if the new one shows more" {
  readings = [reading("2027-01-01", 9), replaced("2027-01-03", none, 50), reading("2027-01-04", 57)]
  expect days_from(readings, "2027-01-01", 3) == [none, none, some(7)]
}

test "the largest difference adds up over the longest time" {
  readings = [reading("2000-01-01", 0), reading("2099-12-31", 99_999_999)]
  expect days_from(readings, "2000-01-01", 40_000).sum(used => used else 0) == 99_999_999
}
