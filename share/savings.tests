import ./comparison { MeteredHome }
import ./daily_use
import ./logbook { Reading, Replacement }
import ./samples { day, extreme, month_of, reading }
import ./trend { trends_in }

fn attic(date: Str) -> ProjectDetails { ProjectDetails { name: "Attic", date: day(date) } }

// The rows from October 2025 on, each with an expected use and a use.
fn counting(uses: [(Int, Int)]) -> List<ProjectMonth> {
  List.filled_by(uses.size, i => ProjectMonth {
    month: month_of("2025-10").plus_months(i) else never,
    year_before: uses[i].0,
    trend: 0,
    used: uses[i].1,
    standing: :counts(Uses { expected: uses[i].0, used: uses[i].1 }),
  })
}

test "a result takes three months, and a difference of over 5% either way" {
  expect Finding([]) is :too_early and Finding(counting([(900, 1), (900, 1)])) is :too_early
  expect Finding(counting([(1, 1), (1, 1), (998, 947)])) is :saved(_)
  expect Finding(counting([(1, 1), (1, 1), (998, each(948, 1048))])) is :no_clear_difference(_)
  expect Finding(counting([(1, 1), (1, 1), (998, 1049)])) is :used_more(_)
}

test "a percent's half goes up, and there's none of nothing" {
  expect Uses { expected: 200, used: each(179, 221) }.percent() == 11
  expect Finding(counting([(0, 0), (0, 0), (0, 0)])) is :no_clear_difference(_)
  expect Finding(counting([(0, 0), (0, 0), (0, 1)])) is :used_more(sums) and sums.percent() is none
}

fn two_octobers() -> Logbook {
  Logbook([
    reading("2024-10-01", 0), reading("2024-11-01", 50), reading("2025-10-01", 100),
    reading("2025-11-01", 140),
  ])
}

test "an expected use's half goes up" {
  (percent, expected) = each((1, 51), (-1, 50), (-3, 49), (-100, 0))
  october = month_of("2025-10")
  expect ProjectMonth(two_octobers(), [Trend { month: october, percent }], october).uses()
    == Uses { expected, used: 40 }
}

test "a month is listed once it has ended, by the device or by a reading" {
  (today, listed) =
    each(("2020-01-01", 1), ("2025-11-30", 1), ("2025-12-01", 2), ("2062-01-01", 12))
  expect months_of(attic("2025-10-01"), two_octobers(), [], day(today)).size == listed
  expect months_of(attic("2025-11-01"), two_octobers(), [], day("2025-11-30")).is_empty()
}

test "a result includes the other projects from its first year-before month to its last month" {
  (date, is_included) =
    each(("2024-10-01", false), ("2024-10-02", true), ("2025-12-31", true), ("2026-01-01", false))
  projects = [
    Project { id: 1, details: attic("2025-10-01") },
    Project { id: 2, details: attic(date) },
  ]
  rows = counting([(1, 1), (1, 1), (1, 1)])
  expect also_included(projects, 1, rows).map(it => it.id) == if is_included { [2] } else { [] }
  expect also_included(projects, 1, []).is_empty()
}

test "the largest readings give an exact result" {
  (own, neighbor) = (extreme(_ => 99_999_999), extreme(date => if date.day == 1 { 1 } else { 0 }))
  details = attic("2025-01-01")
  trends = trends_in([neighbor, neighbor, neighbor], details.months())
  day_products = 7 * 31 * 31 + 4 * 30 * 30 + 29 * 28
  expect Finding(months_of(details, own.logbook, trends, day("2026-01-01"))) == :saved(Uses {
    expected: i128(day_products) * 99_999_999 * 99_999_999,
    used: 365 * 99_999_999,
  })
}

// The rest is a slow model, of NOTES.md's rules for projects. It shares only `use_on` with the
// code.

type Wait = Int where 1 <= it <= 104
type Daily = Int where 0 <= it <= 30
type Offset = Int where 0 <= it <= 700
data Visit { wait: Wait, daily: Daily, luck: u8 }
data DrawnHome { start: Wait, visits: [Visit; 20], since: Offset, luck: u8 }

fn after_start(days: Int) -> Date { day("2023-06-01").plus_days(days) else never }

fn DrawnHome.build(self) -> MeteredHome {
  var readings: List<Reading> = [Reading { date: after_start(@start), number: 0 }]
  for visit in @visits {
    last = readings[readings.size - 1]
    wait = if visit.luck % 4 == 3 { visit.wait } else { 40 + visit.wait / 2 }
    readings.push(Reading {
      date: last.date.plus_days(wait) else never,
      number: last.number + wait * visit.daily + visit.luck / 16,
      replacement: if visit.luck % 32 == 13 { Replacement { old_number: none } } else { none },
    })
  }

  MeteredHome {
    logbook: Logbook(readings),
    since: if @luck % 4 == 3 { after_start(@since) } else { none },
  }
}

fn model_total(logbook: Logbook, month: YearMonth) -> Int? {
  var total = 0
  for date in month.first_day().through(month.last_day()) {
    from = try logbook.readings.last_where(it => it.date <= date)
    to = try logbook.readings.first_where(it => it.date > date)
    if time.days_between(from.date, to.date) > 100 { return none }
    total += try daily_use.use_on(logbook, date.day_number())
  }

  total
}

fn model_totals(logbook: Logbook, before: YearMonth, month: YearMonth) -> (Int, Int)? {
  (earlier, later) = (try model_total(logbook, before), try model_total(logbook, month))
  if earlier > 0 { (earlier, later) } else { none }
}

fn nearest(top: Int, bottom: Int) -> Int {
  top.floor_div(bottom) + if 2 * top.floor_mod(bottom) >= bottom { 1 } else { 0 }
}

fn model_uses(own: Logbook, neighbors: [MeteredHome], date: Date, month: YearMonth) -> Uses? {
  before = YearMonth { year: month.year - 1, month: month.month }
  if month.first_day() < date or before.last_day() >= date { return none }
  changes = neighbors
    .filter_map(home => {
      if home.since is some(since) and before.first_day() < since { return none }
      (earlier, later) = try model_totals(home.logbook, before, month)
      some(nearest(100 * (later - earlier), earlier))
    })
    .sorted()

  if changes.size < 3 { return none }
  trend = nearest(changes[(changes.size - 1) / 2] + changes[changes.size / 2], 2)
  (earlier, used) = try model_totals(own, before, month)
  Uses { expected: earlier + nearest(earlier * trend, 100), used }
}

test "the months that count match a slow model" (
  own: DrawnHome,
  others: [DrawnHome; 5],
  at: Offset,
) {
  (logbook, neighbors) = (own.build().logbook, others.map(it => it.build()))
  details = ProjectDetails { name: "Attic", date: after_start(300 + at) }
  rows = months_of(details, logbook, trends_in(neighbors, details.months()), day("2030-01-01"))
  modeled = month_of("2023-01")
    .through(month_of("2029-12"))
    .filter_map(month => (month, try model_uses(logbook, neighbors, details.date, month)))
  expect rows.filter_map(row => (row.month, try row.uses())) == modeled
}
