import ./samples { day, month_of, on_firsts, reading }

// A home that's read on the first of each month, from January 2027 unless it starts later.
fn home_with(numbers: [Int], from: Str = "2027-01") -> MeteredHome {
  MeteredHome { logbook: Logbook(on_firsts(from, numbers)) }
}

test "a home that's one day short stays out of the month" {
  short = MeteredHome { logbook: Logbook([reading("2027-01-02", 0), reading("2027-02-01", 10)]) }
  (two, january) = ([home_with([0, 100]), home_with([0, 200])], month_of("2027-01"))
  expect compare(two + [short], january) is none
  expect compare(two + [short, home_with([0, 900])], january)
    == GroupMonth { month: january, homes: 3, middle: 200 }
}

test "a home joins from the first whole month after its heating changed" {
  home = MeteredHome { ..home_with([0, 100, 300]), since: day(each("2027-01-02", "2027-02-01")) }
  expect home.compared_use(month_of("2027-01")) is none
  expect home.compared_use(month_of("2027-02")) == 200
}

test "a change goes by the day, and there's none from an empty month" {
  february = month_of("2027-02")
  expect home_with([0, 310, 590]).change_in(february) == 0
  expect home_with([0, 310, 620]).change_in(february) == 11
  expect home_with([0, 310, 310]).change_in(february) == -100
  expect home_with([0, 0, 310]).change_in(february) is none
}

test "a change takes close readings all through both months, and none outside them" {
  (dates, has_change) = each(
    ("2026-06-01 2027-01-01 2027-02-01 2027-03-01 2027-09-01", true),
    ("2026-11-18 2027-01-02 2027-02-16 2027-04-02", true),
    ("2026-11-17 2027-01-02 2027-02-01 2027-03-01", false),
    ("2027-01-01 2027-02-16 2027-03-01", false),
    ("2027-01-01 2027-02-01 2027-02-28 2027-04-15", false),
    ("2026-06-01 2027-09-01", false),
  )
  readings = dates.words().list().map(date => reading(date, day(date).day_number()))
  (home, february) = (MeteredHome { logbook: Logbook(readings) }, month_of("2027-02"))
  expect home.compared_use(february) == 28
  expect home.change_in(february) == if has_change { some(0) } else { none }
}

test "a group's change takes three homes that used something in the month before" {
  (two, february) = ([home_with([0, 310, 590]), home_with([0, 310, 870])], month_of("2027-02"))
  third = each(home_with([0, 420], from: "2027-02"), home_with([0, 0, 420]))
  expect compare(two + [third], february) == GroupMonth { month: february, homes: 3, middle: 420 }
  expect compare(two + [home_with([0, 310, 660])], february)?.change == 25
}

test "large homes that join move the middle, but aren't taken for a cold month" {
  steady = [home_with([0, 310, 590]), home_with([0, 620, 1180]), home_with([0, 930, 1770])]
  newcomers = [home_with([0, 5000], from: "2027-02"), home_with([0, 6000], from: "2027-02")]
  expect compare_all_months(steady[..] + newcomers) == [
    GroupMonth { month: month_of("2027-01"), homes: 3, middle: 620 },
    GroupMonth { month: month_of("2027-02"), homes: 5, middle: 840, change: 0 },
  ]
  expect compare_all_months([home_with([]), home_with([5])]).is_empty()
}

test "every month that three homes join is listed, oldest first, and none that's between them" {
  (early, late) = (home_with([0, 10]), home_with([0, 10, 20], from: "2027-05"))
  homes = [late, late, home_with([]), early, home_with([0, 10, 20]), home_with([0, 1, 2, 3]), late]
  expect compare_all_months(homes).map(it => "{it.month}") == ["2027-01", "2027-05", "2027-06"]
}
