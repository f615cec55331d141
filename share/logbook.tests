import ./samples { reading, replaced }

test "readings can be entered in any order" {
  (first, second) = (reading("2026-12-31", 100), reading("2027-01-02", 100))
  expect Logbook([second, first]).readings == [first, second]
  expect Logbook([]).readings.is_empty()
}

test "a date has one reading, even if the meter was replaced" {
  second =
    each(reading("2027-01-02", 100), reading("2027-01-02", 120), replaced("2027-01-02", 120, 0))
  expect Logbook([reading("2027-01-02", 100), second]) fails Conflict { .. }
}

test "a meter only goes down when it's replaced" {
  first = reading("2027-01-02", 100)
  expect Logbook([first, reading("2027-01-09", 99)]) fails Conflict { .. }
  expect Logbook([first, replaced("2027-01-09", 99, 500)]) fails Conflict { .. }
  expect Logbook([first, replaced("2027-01-09", 100, 0)]).readings.size == 2
  expect Logbook([first, replaced("2027-01-09", none, 0)]).readings.size == 2
}
