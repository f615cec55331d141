// Tells a household what it's waiting for, and when to read the meter next.
import icons { Icon }
import locale
import time { Date, YearMonth }
import ../../share/calendar { end_of }
import ../../share/logbook { Logbook }
import ../../share/monthly_use { use_in }
import ../../src/overview { Overview }
import ./words { month_and_year }

pub view NextSteps(mine: Overview) {
  var today = words.today()

  // A tab may stay open for days.
  task follow_date {
    loop {
      await sleep(10m)
      @today = words.today()
    }
  }

  if mine.readings.last() is some(last) {
    month = next_to_complete(Logbook { readings: mine.readings }, last.date)
    is_due = @today > month.last_day()
    last_day = locale.date(month.last_day(), :month_and_day)
    <p class="alert next-step" class.primary={is_due}>
      <Icon name={icons.gauge}/>
      <span>
        "Your last reading was on {locale.date(last.date)}. "
        if is_due {
          "One today would complete {month_and_year(month)}."
        } else {
          "Any reading after {last_day} will complete {month_and_year(month)}."
        }
      </span>
    </p>
  } else {
    <p class="alert primary next-step">
      <Icon name={icons.gauge}/>
      <span>"Start with what your meter says today. You can add readings from old bills too."</span>
    </p>
  }
  if mine.home.group is none {
    <p class="alert">
      <Icon name={icons.users}/>
      <span>
        "Your organizer hasn't put your home in a group yet. Your readings will still count."
      </span>
    </p>
  }
}

// That's the last reading's own month, unless one of its days before that reading is missing.
fn next_to_complete(book: Logbook, last_read: Date) -> YearMonth {
  month = last_read.year_month()
  if use_in(book, month).missing_days == end_of(month) - last_read.day_number() { return month }
  month.plus_months(1) else panic("no reading is from the year 9999")
}
