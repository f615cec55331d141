// What a household has done at home, such as insulating the attic.
import time { Date, YearMonth }
import ./calendar { are_rising, months_through }
import ./housing { Name }
import ./logbook { ReadingDate }

pub const most_projects = 50

pub data ProjectDetails { name: Name, date: ReadingDate }

// An id only tells one home's projects apart.
pub data Project { key id: Int, details: ProjectDetails }

// Gives the months that a project can be judged by, oldest first, whether or not they've come.
pub fn ProjectDetails.months(self) -> List<YearMonth> {
  claim every month: YearMonth { result.has(month) == is_set_across(@date, month) }
  claim are_rising(result)

  first = @date.year_month()
  last = first.plus_months(11) else panic("no project is from the year 9999")
  months_through(first, last).filter(month => month.first_day() >= @date)
}

// The month begins on or after the date, and the same month a year before ended before it.
pub spec fn is_set_across(date: Date, month: YearMonth) -> Bool {
  date <= month.first_day() and month.plus_months(-12) is some(before) and before.last_day() < date
}

// Gives each month of any of these projects once.
pub fn months_of_all(projects: [Project]) -> List<YearMonth> {
  claim every month: YearMonth {
    result.has(month) == any it in projects { is_set_across(it.details.date, month) }
  }

  Set.of(projects.flat_map(it => it.details.months())).keys()
}
