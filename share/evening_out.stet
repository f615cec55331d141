// Estimates a figure for a bill's period from whole months' totals alone.
part of bill

// `lacks` has the earliest of a period's months that has no total.
pub type Evened = about(Int) | lacks(YearMonth)

// Spreads each month's total as the use between two readings is, and adds up the period's days.
fn Period.even_out(self, total_of: fn(YearMonth) -> Int?) -> Evened {
  claim @evens_to(result, total_of)
  claim every month: YearMonth {
    if @is_just(month) { result == unspread(month, total_of(month)) }
  }

  prove every month: YearMonth {
    if total_of(month) is some(total) {
      sum_of_parts(total_of, start_of(month), end_of(month)) == total
    }
  } by {
    if total_of(month) is some(total) { running_total(total_of, month, total, end_of(month)) }
  }

  (from, to) = (@from.day_number(), @to.day_number())
  var sum = 0, next = from
  while next < to {
    invariant from <= next <= to and sum == sum_of_parts(total_of, from, next)
    invariant every month: YearMonth {
      if @has_day_in(month) and start_of(month) < next and from < next {
        total_of(month) is not none
      }
    }

    decreases to - next

    month = Date.from_day_number(next).year_month()
    proof a_day_has_one_month(month, next)
    prove every it: YearMonth {
      if it < month { end_of(it) <= start_of(month) }
    } by {
      months_are_in_order(it, month)
    }

    prove every it: YearMonth {
      if month < it { end_of(month) <= start_of(it) }
    } by {
      months_are_in_order(month, it)
    }

    total = total_of(month) else return :lacks(month)
    end = min(to, end_of(month))
    for day in next..end {
      invariant sum == sum_of_parts(total_of, from, day)

      proof a_day_has_one_month(month, day)
      sum += share(total, length_of(month), day - start_of(month))
    }

    next = end
  }

  :about(sum)
}

// There's a figure just when each of the period's months has a total.
spec fn Period.evens_to(self, evened: Evened, total_of: fn(YearMonth) -> Int?) -> Bool {
  match evened {
    :about(sum) => sum == sum_of_parts(total_of, @from.day_number(), @to.day_number())
      and every month: YearMonth {
        if @has_day_in(month) { total_of(month) is not none }
      }
    :lacks(first) => @has_day_in(first) and total_of(first) is none and every month: YearMonth {
      if @has_day_in(month) and month < first { total_of(month) is not none }
    }
  }
}

spec fn Period.has_day_in(self, month: YearMonth) -> Bool {
  start_of(month) < @to.day_number() and @from.day_number() < end_of(month)
}

spec fn Period.is_just(self, month: YearMonth) -> Bool {
  @from.day_number() == start_of(month) and @to.day_number() == end_of(month)
}

// What a period of just one month evens out to.
spec fn unspread(month: YearMonth, total: Int?) -> Evened {
  if total is some(units) { :about(units) } else { :lacks(month) }
}

spec fn sum_of_parts(total_of: fn(YearMonth) -> Int?, from: Int, to: Int) -> Int {
  range_list(from, to).sum(day => part_on(total_of, day))
}

spec fn part_on(total_of: fn(YearMonth) -> Int?, day: Int) -> Int {
  number = time.DayNumber.of(day) else return 0
  month = Date.from_day_number(number).year_month()
  total = total_of(month) else return 0
  part_before(total, month, day + 1) - part_before(total, month, day)
}

// The part of a month's total that falls before this day, rounded down.
spec fn part_before(total: Int, month: YearMonth, day: Int) -> Int {
  total * (day - start_of(month)) / length_of(month)
}

proof fn running_total(total_of: fn(YearMonth) -> Int?, month: YearMonth, total: Int, day: Int) {
  require total_of(month) == total and start_of(month) <= day <= end_of(month)
  claim sum_of_parts(total_of, start_of(month), day) == part_before(total, month, day)

  decreases day - start_of(month)

  if day > start_of(month) {
    running_total(total_of, month, total, day - 1)
    a_day_has_one_month(month, day - 1)
  }
}
