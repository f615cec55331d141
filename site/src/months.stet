// A household's months, each beside its group's.
import time { YearMonth }
import ../../share/comparison { GroupMonth, MeteredHome }
import ../../share/logbook { Logbook }
import ../../share/monthly_use { MonthUse, use_in }
import ../../share/verdict { Verdict }
import ../../src/overview { Overview }

pub fn metered_home(mine: Overview) -> MeteredHome {
  MeteredHome { logbook: Logbook { readings: mine.readings }, since: mine.home.details.since }
}

// `compared` is what the home brings to the month's comparison, if it joins that.
pub data HomeMonth {
  key month: YearMonth,
  own: MonthUse,
  compared: Int?,
  change: Int?,
  year_before: Int?,
  group: GroupMonth,
}

pub fn HomeMonth.new(home: MeteredHome, group: [GroupMonth], month: YearMonth) -> HomeMonth {
  year_before = month.plus_months(-12).map(earlier => use_in(home.logbook, earlier))
  HomeMonth {
    month,
    own: use_in(home.logbook, month),
    compared: home.compared_use(month),
    change: home.change_in(month),
    year_before: year_before?.whole(),
    group: group.first_where(it => it.month == month) else GroupMonth { month },
  }
}

pub fn HomeMonth.verdict(self) -> Verdict? { Verdict(try @change, try @group.change) }

// How many kWh the home is above its group's middle, which is negative if it's below.
pub fn HomeMonth.difference(self) -> Int? { (try @compared) - (try @group.middle) }

// Gives every month from the first to the last that has a reading or a middle.
pub fn all_months(home: MeteredHome, group: [GroupMonth]) -> List<HomeMonth> {
  known = home.logbook.readings.map(reading => reading.date.year_month())
    + group.filter(it => it.middle is not none).map(it => it.month)
  first = known.min() else return []
  first.through(known.max() else first).map(month => HomeMonth(home, group, month))
}
