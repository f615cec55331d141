// Sets what a home used after a project against what its neighbors' trend would have it use. An
// expected use is a total times a trend, which the largest readings take beyond an Int.
import time { Date, YearMonth }
import ./calendar { is_year_before }
import ./logbook { Logbook }
import ./monthly_use { covered_has_ended, covers, total_of, use_in }
import ./percent { nearest_percent }
import ./project { Project, ProjectDetails, is_set_across }
import ./trend { Trend, Unmeasured, measure }

pub const least_months = 3
pub const unclear_percent = 5

pub data Uses { expected: i128, used: i128 }

pub type Standing = counts(Uses) | unmeasured(Unmeasured) | too_few_neighbors

// One row of a project. A total is none unless the readings cover its whole month.
pub data ProjectMonth {
  key month: YearMonth,
  year_before: Int?,
  trend: Int?,
  used: Int?,
  standing: Standing,
}

pub fn ProjectMonth.uses(self) -> Uses? {
  if @standing is :counts(uses) { uses } else { none }
}

fn ProjectMonth.new(logbook: Logbook, trends: [Trend], month: YearMonth) -> ProjectMonth {
  claim result.month == month and result.is_true_of(logbook, trends)

  trend = trends.first_where(it => it.month == month)?.percent
  standing: Standing = match (measure(logbook, month), trend) {
    (:unmeasured(reason), _) => :unmeasured(reason)
    (_, none) => :too_few_neighbors
    (:measured(earlier, used), some(percent)) =>
      :counts(Uses { expected: (i128(earlier) * (i128(percent) + 100) + 50) / 100, used })
  }

  ProjectMonth {
    month,
    year_before: month.plus_months(-12).map(before => use_in(logbook, before))?.whole(),
    trend,
    used: use_in(logbook, month).whole(),
    standing,
  }
}

// It counts just if the home can be measured and there's a trend. Its figures are then the two
// totals, the trend, and the earlier total moved by that, to the nearest kWh with a half going up.
spec fn ProjectMonth.is_true_of(self, logbook: Logbook, trends: [Trend]) -> Bool {
  match measure(logbook, @month) {
    :unmeasured(reason) => @standing == :unmeasured(reason)
    :measured(earlier, later) => match trends.first_where(it => it.month == @month) {
      none => @standing is :too_few_neighbors
      some(trend) => @standing is :counts(uses)
        and @year_before == earlier
        and @trend == trend.percent
        and @used == later
        and uses.used == later
        and -50 < 100 * uses.expected - earlier * (100 + trend.percent) <= 50
    }
  }
}

// Lists a project's months that have ended, oldest first. A reading shows that its date has come,
// so a device whose clock is behind can't drop a month from the result.
pub fn months_of(
  details: ProjectDetails,
  logbook: Logbook,
  trends: [Trend],
  today: Date,
) -> List<ProjectMonth> {
  claim every row in result {
    is_set_across(details.date, row.month) and row.is_true_of(logbook, trends)
  }

  claim every month: YearMonth {
    if is_set_across(details.date, month) and (month.last_day() < today or covers(logbook, month)) {
      any row in result { row.month == month }
    }
  }

  claim every i in 1..result.size { result[i - 1].month < result[i].month }

  // Nothing from before the project is taken for after it, or the other way round, and no part of
  // a month passes for the whole.
  claim every row in result {
    every before: YearMonth {
      if row.standing is :counts(uses) and is_year_before(before, row.month) {
        before.last_day() < details.date <= row.month.first_day()
          and covers(logbook, before)
          and covers(logbook, row.month)
          and row.year_before == total_of(logbook, before)
          and uses.used == total_of(logbook, row.month)
      }
    }
  }

  latest = max(today, logbook.readings.last()?.date else today)
  prove every month: YearMonth {
    if covers(logbook, month) { month.last_day() < latest }
  } by {
    covered_has_ended(logbook, month)
  }

  ended = details.months().filter(month => month.last_day() < latest)
  ended.map(month => ProjectMonth(logbook, trends, month))
}

pub type Finding = too_early | no_clear_difference(Uses) | saved(Uses) | used_more(Uses)

pub fn Finding.sums(self) -> Uses? {
  match self {
    :too_early => none
    :no_clear_difference(sums) | :saved(sums) | :used_more(sums) => sums
  }
}

pub fn Finding.new(rows: [ProjectMonth]) -> Finding {
  spec expected = rows.sum(row => if row.standing is :counts(it) { it.expected } else { 0 })
  spec used = rows.sum(row => if row.standing is :counts(it) { it.used } else { 0 })
  claim (result is :too_early) == (rows.count(row => row.standing is :counts(_)) < 3)
  claim if result is not :too_early {
    result.sums() is some(sums)
      and sums.expected == expected
      and sums.used == used
      and (result is :no_clear_difference(_)) == (95 * expected <= 100 * used <= 105 * expected)
  }

  // Nobody is told of a saving when they used more, or the other way round.
  claim if result is :saved(_) { used < expected }
  claim if result is :used_more(_) { used >= expected }

  if rows.count(row => row.uses() is not none) < least_months { return :too_early }
  sums = Uses {
    expected: rows.sum(row => row.uses()?.expected else 0),
    used: rows.sum(row => row.uses()?.used else 0),
  }

  if 100 * sums.difference() <= unclear_percent * sums.expected {
    return :no_clear_difference(sums)
  }

  if sums.used < sums.expected { :saved(sums) } else { :used_more(sums) }
}

pub fn Uses.difference(self) -> i128 { (@expected - @used).abs() }

// Returns the difference as its nearest percent of the expected use, if there is any.
pub fn Uses.percent(self) -> i128? {
  claim (result is none) == (@expected <= 0)
  claim if result is some(percent) {
    gap = max(@expected - @used, @used - @expected)
    (2 * percent - 1) * @expected <= 200 * gap < (2 * percent + 1) * @expected
  }

  if @expected <= 0 { return none }
  nearest_percent(@difference(), @expected)
}

// Gives the other projects whose effect is mixed into these rows of the project `id`.
pub fn also_included(projects: [Project], id: Int, rows: [ProjectMonth]) -> List<Project> {
  spec counted = rows.filter(row => row.standing is :counts(_))
  claim every it in result { projects.has(it) }
  claim every it in projects {
    result.has(it)
      == (it.id != id
        and (any row in counted {
          row.month.plus_months(-12) is some(before) and before.first_day() < it.details.date
        })
        and any row in counted { it.details.date <= row.month.last_day() })
  }

  months = rows.filter(row => row.uses() is not none).map(row => row.month)
  from = months.filter_map(month => month.plus_months(-12)?.first_day()).min() else return []
  to = months.map(month => month.last_day()).max() else return []
  prove every row in counted { months.has(row.month) }
  prove every row in counted { row.month.last_day() <= to }
  prove any row in counted { row.month.last_day() == to }
  prove every row in counted {
    if row.month.plus_months(-12) is some(before) { from <= before.first_day() }
  }

  prove any row in counted { row.month.plus_months(-12)?.first_day() == from }
  projects.filter(it => it.id != id and from < it.details.date <= to)
}
