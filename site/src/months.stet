// A household's months, each beside its group's.
import time { YearMonth }
import ../../share/comparison { GroupMonth, MeteredHome }
import ../../share/daily_use { Tally }
import ../../share/logbook { Logbook }
import ../../share/long_gaps { LongGap, long_gap_in_either, most_days_for_a_verdict }
import ../../share/monthly_use { use_in }
import ../../share/verdict { Verdict }
import ../../src/overview { Overview }

pub fn metered_home(mine: Overview) -> MeteredHome {
  MeteredHome { logbook: Logbook { readings: mine.readings }, since: mine.home.details.since }
}

// `compared` is what the home brings to the month's comparison, if it joins that. `obstacle` is the
// reason to give if the month is compared but has no verdict.
pub data HomeMonth {
  key month: YearMonth,
  own: Tally,
  compared: Int?,
  change: Int?,
  obstacle: Obstacle,
  year_before: Int?,
  group: GroupMonth?,
}

pub fn HomeMonth.new(home: MeteredHome, group: [GroupMonth], month: YearMonth) -> HomeMonth {
  year_before = month.plus_months(-12).map(earlier => use_in(home.logbook, earlier))
  HomeMonth {
    month,
    own: use_in(home.logbook, month),
    compared: home.compared_use(month),
    change: home.change_in(month),
    obstacle: Obstacle(home, group, month),
    year_before: year_before?.whole(),
    group: group.first_where(it => it.month == month),
  }
}

pub fn HomeMonth.verdict(self) -> Verdict? { Verdict(try @change, try @group?.change) }

// How many kWh the home is above its group's middle, which is negative if it's below.
pub fn HomeMonth.difference(self) -> Int? { (try @compared) - (try @group?.middle) }

pub type Obstacle = no_month_before | nothing_used_before | too_far_apart(LongGap) | too_few_changes

// Gives the first that applies.
fn Obstacle.new(home: MeteredHome, group: [GroupMonth], month: YearMonth) -> Obstacle {
  // The neighbors aren't blamed for what's missing at home.
  claim if result is :too_few_changes and home.compared_use(month) is not none {
    home.change_in(month) is not none
  }

  previous = month.plus_months(-1) else return :no_month_before
  used = home.compared_use(previous) else return :no_month_before
  if not group.any(it => it.month == previous) { return :no_month_before }
  if used == 0 { return :nothing_used_before }
  if long_gap_in_either(home.logbook, previous, month, most_days_for_a_verdict) is some(gap) {
    return :too_far_apart(gap)
  }

  :too_few_changes
}

// Gives every month from the first to the last that has a reading or a middle.
pub fn all_months(home: MeteredHome, group: [GroupMonth]) -> List<HomeMonth> {
  known =
    home.logbook.readings.map(reading => reading.date.year_month()) + group.map(it => it.month)
  first = known.min() else return []
  first.through(known.max() else first).map(month => HomeMonth(home, group, month))
}
