// Which homes join a month's comparison, and what their middle is.
import time { Date, YearMonth }
import ./calendar { are_rising, end_of, is_month_before, length_of, months_through, start_of }
import ./daily_use { sum_of_days }
import ./housing { least_homes }
import ./logbook { Logbook }
import ./long_gaps { is_long_gap, is_read_often, long_gap_in_either, most_days_for_a_verdict }
import ./median { is_halfway, is_median, middle_of }
import ./monthly_use { covered_is_spanned, covers, is_spanned, use_in }
import ./percent { nearest_percent }

// `since` is when the home took its present type and heating, if those have changed.
pub data MeteredHome { logbook: Logbook, since: Date? = none }

pub fn MeteredHome.was_different_in(self, month: YearMonth) -> Bool {
  @since is some(since) and month.first_day() < since
}

// Returns the kWh that the home brings to a month's comparison, or none if it doesn't join.
pub fn MeteredHome.compared_use(self, month: YearMonth) -> Int? {
  claim (result is not none) == @joins(month)
  claim if result is some(used) {
    used == sum_of_days(@logbook, start_of(month), end_of(month))
  }

  claim (result else 0) >= 0

  total = use_in(@logbook, month)
  if total.missing_days > 0 or @was_different_in(month) { none } else { total.used }
}

pub spec fn MeteredHome.joins(self, month: YearMonth) -> Bool {
  covers(@logbook, month) and if @since is some(since) { since.day_number() <= start_of(month) }
}

// Returns the change from the month before, to the nearest percent. It goes by the use per day, so
// that a short February doesn't look like a saving.
pub fn MeteredHome.change_in(self, month: YearMonth) -> Int? {
  claim if month.year == 0 and month.month == 1 { result is none }
  claim every previous: YearMonth {
    if is_month_before(previous, month) {
      match (@compared_use(previous), @compared_use(month)) {
        (some(earlier), some(later)) if earlier > 0 and @is_read_often_for(month) => {
          result is some(percent)
            and is_nearest_percent(percent, earlier, length_of(previous), later, length_of(month))
        }
        else => result is none
      }
    }
  }

  // A month that's only partly covered never passes for a saving.
  claim if result is not none { @joins(month) }

  // No change, and so no verdict, rests on readings that are over 45 days apart.
  claim every previous: YearMonth {
    if is_month_before(previous, month) and result is not none {
      every i: Int {
        not is_long_gap(@logbook.readings, i, previous, 45)
          and not is_long_gap(@logbook.readings, i, month, 45)
      }
    }
  }

  // Nobody saves more than all that they used, which a verdict relies on.
  claim (result else 0) >= -100

  previous = try month.plus_months(-1)
  earlier = (try @compared_use(previous)) * length_of(month)
  later = (try @compared_use(month)) * length_of(previous)
  if earlier == 0 { return none }
  if long_gap_in_either(@logbook, previous, month, most_days_for_a_verdict) is not none {
    return none
  }

  Int(nearest_percent(later, earlier)) - 100
}

spec fn MeteredHome.is_read_often_for(self, month: YearMonth) -> Bool {
  is_read_often(@logbook, month, 45)
    and month.plus_months(-1) is some(previous)
    and is_read_often(@logbook, previous, 45)
}

// Whether the later use per day, over the earlier, is within half a point of `100 + percent`
// percent. A half goes up. The fractions are multiplied out, so that nothing here is rounded.
spec fn is_nearest_percent(
  percent: Int,
  earlier: Int,
  earlier_days: Int,
  later: Int,
  later_days: Int,
) -> Bool {
  (199 + 2 * percent) * (earlier * later_days)
    <= 200 * (later * earlier_days)
    < (201 + 2 * percent) * (earlier * later_days)
}

pub type EnoughHomes = Int where it >= least_homes

// All that anyone is told about other homes in a month. `homes` counts those that join it. A month
// with too few has none of these, since even a count would tell what a neighbor's readings cover.
pub data GroupMonth { month: YearMonth, homes: EnoughHomes, middle: Int, change: Int? = none }

// Looks up one month's middle, which is none if the month isn't listed.
pub fn middle_for(middles: [GroupMonth], month: YearMonth) -> Int? {
  // A bill's code and its claims both call this, so only these would notice a mistake in it.
  claim (result is none) == every it in middles { it.month != month }
  claim if result is some(middle) {
    any i, it in middles {
      it.month == month and it.middle == middle and every j in 0..i { middles[j].month != month }
    }
  }

  middles.first_where(it => it.month == month)?.middle
}

// It counts just the homes that join its month, which are three or more, and has their median. Its
// change is the median of theirs, and likewise needs three of those.
spec fn GroupMonth.is_true_of(self, homes: [MeteredHome]) -> Bool {
  totals = homes.filter_map(home => home.compared_use(@month))
  changes = homes.filter_map(home => home.change_in(@month))
  @homes == homes.count(home => home.joins(@month))
    and @homes >= 3
    and is_median(@middle, totals)
    and is_halfway(@middle, totals)
    and if changes.size < 3 {
      @change is none
    } else {
      @change is some(change)
        and is_median(change, changes)
        and is_halfway(change, changes)
        and change >= -100
    }
}

pub fn compare(homes: [MeteredHome], month: YearMonth) -> GroupMonth? {
  claim (result is none) == (homes.count(home => home.joins(month)) < 3)
  claim if result is some(it) { it.month == month and it.is_true_of(homes) }

  // A change from fewer homes would tell each of them about another.
  claim every previous: YearMonth {
    if is_month_before(previous, month) and result?.change is not none {
      homes.count(home => home.joins(previous) and home.joins(month)) >= 3
    }
  }

  totals = homes.filter_map(home => home.compared_use(month))
  middle = try middle_of(totals)

  // The middle also moves when homes join or drop out, so the group's change is the middle of each
  // home's own change.
  changes = homes.filter_map(home => home.change_in(month))
  prove every previous: YearMonth {
    if is_month_before(previous, month) {
      changes.size <= homes.count(home => home.joins(previous) and home.joins(month))
    }
  }

  GroupMonth { month, homes: totals.size, middle, change: middle_of(changes) }
}

// A month's comparison tells nothing of the readings but the totals of the months that they join,
// and whether they're close enough together for a change.
pub proof fn only_totals_are_compared(
  homes: [MeteredHome],
  others: [MeteredHome],
  month: YearMonth,
) {
  require homes.size == others.size
  require every i, home in homes {
    every it: YearMonth { home.compared_use(it) == others[i].compared_use(it) }
  }

  require every i, home in homes {
    home.is_read_often_for(month) == others[i].is_read_often_for(month)
  }

  claim compare(homes, month) == compare(others, month)

  prove homes.filter_map(home => home.compared_use(month))
    == others.filter_map(home => home.compared_use(month))
  prove every i, home in homes { home.change_in(month) == others[i].change_in(month) }
  prove homes.filter_map(home => home.change_in(month))
    == others.filter_map(home => home.change_in(month))
}

// Nobody can tell whether none, one or two homes join a month.
pub proof fn few_homes_look_alike(homes: [MeteredHome], others: [MeteredHome], month: YearMonth) {
  require homes.count(home => home.joins(month)) < 3
  require others.count(home => home.joins(month)) < 3
  claim compare(homes, month) == compare(others, month)
  claim every it in compare_all_months(homes) { it.month != month }
}

// Compares each month that three or more of the homes join, oldest first.
pub fn compare_all_months(homes: [MeteredHome]) -> List<GroupMonth> {
  claim every it in result { it.is_true_of(homes) }
  claim every month: YearMonth {
    if homes.count(home => home.joins(month)) >= 3 {
      any it in result { it.month == month }
    }
  }

  claim every i in 1..result.size { result[i - 1].month < result[i].month }

  months = months_spanned(homes)
  months.filter_map(month => compare(homes, month))
}

// Lists the months from the homes' first reading to their last.
fn months_spanned(homes: [MeteredHome]) -> List<YearMonth> {
  claim every home in homes {
    every month: YearMonth {
      if home.joins(month) { result.has(month) }
    }
  }

  claim are_rising(result)

  prove every home in homes {
    every month: YearMonth {
      if home.joins(month) { is_spanned(home.logbook, month) }
    }
  } by {
    covered_is_spanned(home.logbook, month)
  }

  first = homes.filter_map(home => home.logbook.readings.first()?.date).min() else return []
  last = homes.filter_map(home => home.logbook.readings.last()?.date).max() else return []

  months_through(first.year_month(), last.year_month())
}
