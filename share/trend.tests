import ./logbook { MeterNumber }
import ./samples { day, month_of, reading, replaced }

// A home that uses these in October 2024 and October 2025, and isn't read in between.
fn octobers(earlier: MeterNumber, later: MeterNumber) -> MeteredHome {
  MeteredHome {
    logbook: Logbook([
      reading("2024-10-01", 0),
      reading("2024-11-01", earlier),
      replaced("2025-10-01", none, 0),
      reading("2025-11-01", later),
    ]),
  }
}

// A home that uses 10 kWh a day, and is read on these dates.
fn ten_a_day(dates: Str) -> Logbook {
  first = day("2020-01-01").day_number()
  Logbook(dates.words().list().map(date => reading(date, 10 * (day(date).day_number() - first))))
}

fn october_trend(neighbors: [MeteredHome]) -> Int? {
  Int(try trend_in(neighbors, month_of("2025-10"))?.percent)
}

test "a home that can't be measured gives the first reason that applies" {
  (dates, reason) = each(
    ("", Unmeasured.not_covered),
    ("2024-10-02 2025-10-31", Unmeasured.not_covered),
    ("2024-10-02 2025-11-01", Unmeasured.year_before_not_covered),
    ("2024-10-01 2025-11-01", Unmeasured.too_far_apart),
  )
  unused = Logbook(dates.words().list().map(date => reading(date, 0)))
  expect measure(unused, month_of("2025-10")) == :unmeasured(reason)
  expect measure(octobers(0, 5).logbook, month_of("2025-10")) == :unmeasured(:nothing_used_before)
}

test "every day of both months has to lie between readings at most 100 days apart" {
  (dates, is_measured) = each(
    ("2020-01-01 2024-10-01 2024-11-01 2025-10-01 2025-11-01 2027-01-01", true),
    ("2024-06-24 2024-10-02 2025-01-10 2025-07-23 2025-10-31 2026-02-08", true),
    ("2024-06-23 2024-10-02 2024-11-01 2025-10-01 2025-11-01", false),
    ("2024-10-01 2024-10-31 2025-02-09 2025-10-01 2025-11-01", false),
    ("2024-10-01 2024-11-01 2025-06-23 2025-10-02 2025-11-01", false),
    ("2024-10-01 2024-11-01 2025-10-01 2025-10-31 2026-02-09", false),
  )
  expect measure(ten_a_day(dates), month_of("2025-10"))
    == if is_measured { :measured(310, 310) } else { :unmeasured(:too_far_apart) }
}

test "a change is in the total, so a leap day counts, and its halves go up" {
  leap = MeteredHome { logbook: ten_a_day("2024-02-01 2024-03-01 2025-02-01 2025-03-01") }
  expect yearly_change(leap, month_of("2025-02")) == -3
  (later, percent) = each((201, 1), (199, 0), (197, -1), (0, -100))
  expect yearly_change(octobers(200, later), month_of("2025-10")) == percent
}

test "a trend takes three neighbors, and is the middle of their rounded changes" {
  two = [octobers(1000, 1104), octobers(1000, 1050)]
  expect october_trend(two) is none and october_trend(two + [octobers(0, 100)]) is none
  expect october_trend(two + [octobers(10, 90)]) == 10

  // Halfway between 10.4% and 12.5% would round to 11%.
  expect october_trend(two + [octobers(10, 90), octobers(1000, 1125)]) == 12
}

test "a neighbor's \"like this since\" date keeps out a year-before month that began before it" {
  (since, trend) = each(("2024-10-01", some(0)), ("2024-10-02", none), ("2025-10-01", none))
  same = octobers(100, 100)
  expect october_trend([same, same, MeteredHome { ..same, since: day(since) }]) == trend
}
