// How the use in a month has moved since the same month a year before, in one home and among its
// neighbors.
import time { YearMonth }
import ./calendar { is_year_before }
import ./comparison { MeteredHome }
import ./logbook { Logbook }
import ./long_gaps { is_read_often, long_gap_in_either, most_days_for_a_trend }
import ./median { is_halfway, is_median, middle_of }
import ./monthly_use { covers, total_of, use_in }
import ./percent { nearest_percent }

pub type Unmeasured = not_covered | year_before_not_covered | too_far_apart | nothing_used_before
pub type Measurement = measured(earlier: Int, later: Int) | unmeasured(Unmeasured)

// Gives a home's totals for the same month a year before and for this one, or else the first reason
// why it can't be measured.
pub fn measure(logbook: Logbook, month: YearMonth) -> Measurement {
  claim if month.year == 0 { result is :unmeasured(_) }
  claim every before: YearMonth {
    if is_year_before(before, month) {
      if not covers(logbook, month) {
        result is :unmeasured(:not_covered)
      } else if not covers(logbook, before) {
        result is :unmeasured(:year_before_not_covered)
      } else if not (is_read_often(logbook, before, 100) and is_read_often(logbook, month, 100)) {
        result is :unmeasured(:too_far_apart)
      } else if total_of(logbook, before) == 0 {
        result is :unmeasured(:nothing_used_before)
      } else {
        result is :measured(earlier, later)
          and earlier == total_of(logbook, before)
          and later == total_of(logbook, month)
      }
    }
  }

  claim if result is :measured(earlier, later) { earlier > 0 and later >= 0 }

  later = use_in(logbook, month).whole() else return :unmeasured(:not_covered)
  before = month.plus_months(-12) else return :unmeasured(:year_before_not_covered)
  earlier = use_in(logbook, before).whole() else return :unmeasured(:year_before_not_covered)
  if long_gap_in_either(logbook, before, month, most_days_for_a_trend) is not none {
    return :unmeasured(:too_far_apart)
  }

  if earlier == 0 { :unmeasured(:nothing_used_before) } else { :measured(earlier, later) }
}

// Returns a neighbor's change in total from a year before, to the nearest percent. A half goes up.
fn yearly_change(home: MeteredHome, month: YearMonth) -> Int? {
  claim if month.year == 0 { result is none }
  claim every before: YearMonth {
    if is_year_before(before, month) {
      match (home.compared_use(before), home.compared_use(month)) {
        (some(earlier), some(later))
            if earlier > 0
              and is_read_often(home.logbook, before, 100)
              and is_read_often(home.logbook, month, 100) => {
          result is some(percent)
            and (199 + 2 * percent) * earlier <= 200 * later < (201 + 2 * percent) * earlier
        }
        else => result is none
      }
    }
  }

  claim (result else 0) >= -100

  if home.was_different_in(try month.plus_months(-12)) { return none }
  :measured(earlier, later) = measure(home.logbook, month) else return none
  Int(nearest_percent(later, earlier)) - 100
}

// Nobody saves more than all that they used.
pub type Percent = Int where it >= -100

// All that a household is told of its neighbors' year. A month with too few of them has none.
pub data Trend { month: YearMonth, percent: Percent }

pub fn trend_in(neighbors: [MeteredHome], month: YearMonth) -> Trend? {
  spec changes = neighbors.filter_map(home => yearly_change(home, month))
  claim (result is none) == (changes.size < 3)
  claim if result is some(it) {
    it.month == month and is_median(it.percent, changes) and is_halfway(it.percent, changes)
  }

  // A trend from fewer would give one of them away.
  claim every before: YearMonth {
    if is_year_before(before, month) and result is not none {
      neighbors.count(home => home.joins(before) and home.joins(month)) >= 3
    }
  }

  percents = neighbors.filter_map(home => yearly_change(home, month))
  if month.plus_months(-12) is some(before) {
    prove percents.size == neighbors.count(home => yearly_change(home, month) is not none)
    prove percents.size <= neighbors.count(home => home.joins(before) and home.joins(month))
  }

  Trend { month, percent: try middle_of(percents) }
}

// Gives the trend of each of these months that has one.
pub fn trends_in(neighbors: [MeteredHome], months: [YearMonth]) -> List<Trend> {
  claim every it in result { months.has(it.month) and trend_in(neighbors, it.month) == it }
  claim every month in months {
    if trend_in(neighbors, month) is some(it) { result.has(it) }
  }

  months.filter_map(month => trend_in(neighbors, month))
}

// A trend tells nothing of the neighbors' readings but the totals of the months that they join, and
// which of those pass the 100 days.
pub proof fn only_totals_make_a_trend(
  neighbors: [MeteredHome],
  others: [MeteredHome],
  month: YearMonth,
) {
  require neighbors.size == others.size
  require every i, home in neighbors {
    every it: YearMonth {
      home.compared_use(it) == others[i].compared_use(it)
        and if home.compared_use(it) is not none {
          is_read_often(home.logbook, it, 100) == is_read_often(others[i].logbook, it, 100)
        }
    }
  }

  claim trend_in(neighbors, month) == trend_in(others, month)

  prove neighbors.map(home => yearly_change(home, month))
    == others.map(home => yearly_change(home, month))
}
