// How one month was worked out, from the readings to the days to the total.
import icons { Icon }
import locale
import time { YearMonth }
import ../../share/daily_use { use_on }
import ../../share/logbook { Logbook }
import ../../src/overview
import ./layout { Shell }
import ./month_summary { MonthSummary }
import ./months { HomeMonth, metered_home }
import ./stretches { Stretch, stretches_of }
import ./words { kwh, month_and_year, month_name }

view MonthScreen(month: YearMonth) at "/months/{month}" in Shell {
  live found = await Server.overview.get()

  <title>{month_and_year(month)}</title>
  <header>
    <h1>{month_and_year(month)}</h1>
    <div class="row">
      if month.plus_months(-1) is some(previous) {
        <a class="button" href="/months/{previous}">
          <Icon name={icons.chevron_left}/>{month_name(previous)}
        </a>
      }
      if month.plus_months(1) is some(next) {
        <a class="button" href="/months/{next}">
          {month_name(next)}<Icon name={icons.chevron_right}/>
        </a>
      }
    </div>
  </header>
  if @found is some(mine) {
    home = metered_home(mine)
    shown = HomeMonth(home, mine.middles, month)
    if shown.own.missing_days > 0 {
      <p class="alert">
        "Your home isn't in this month's comparison, since your readings don't cover every day."
      </p>
    } else if shown.compared is none {
      <p class="alert">
        "Your home isn't in this month's comparison, because its type or heating was different then."
      </p>
    }
    <MonthSummary shown={shown}/>
    <div class="columns top">
      <Days book={home.logbook} month={month}/>
      <Sources book={home.logbook} month={month}/>
    </div>
  } else {
    <p class="empty"><a href="/">"Set up your home first."</a></p>
  }
}

view Days(book: Logbook, month: YearMonth) {
  live dates = month.first_day().through(month.last_day())
  live uses = @dates.map(date => use_on(book, date.day_number()))

  <section>
    <hgroup>
      <h2>"Day by day"</h2>
      <p>
        "The kWh between two readings are spread evenly over their days. A dial marks each reading."
      </p>
    </hgroup>
    <div class="calendar">
      for weekday in 1..=7 {
        <span class="weekday">{locale.weekday_name(weekday, short: true)}</span>
      }
      for _blank in 1..month.first_day().weekday() { <span></span> }
      for i, date in @dates key i {
        <div class="day" class.unknown={@uses[i] is none}>
          <small>
            "{date.day}"
            if book.reading_on(date) is not none {
              <span role="img" aria-label="Read on {locale.date(date)}">
                <Icon name={icons.gauge}/>
              </span>
            }
          </small>
          <b>
            if @uses[i] is some(used) { "{used}" } else { "–" }
          </b>
        </div>
      }
    </div>
  </section>
}

view Sources(book: Logbook, month: YearMonth) {
  live touching = stretches_of(book.readings)
    .filter(it => it.from <= month.last_day() and it.to > month.first_day())

  <section>
    <h2>"Where the total comes from"</h2>
    if @touching.is_empty() {
      <p class="empty">"No two of your readings have a day of this month between them."</p>
    }
    <ul class="list">
      for stretch in @touching { <Source book={book} month={month} stretch={stretch}/> }
    </ul>
  </section>
}

view Source(book: Logbook, month: YearMonth, stretch: Stretch) {
  live dates =
    month.first_day().through(month.last_day()).filter(date => stretch.from <= date < stretch.to)
  live note = book.reading_on(stretch.to)?.note else ""

  <li>
    <div>
      <span>"{locale.date(stretch.from)} to {locale.date(stretch.to)}"</span>
      <small>
        if stretch.used is some(used) {
          "{kwh(used)} in {stretch.days().with_noun("day", "days")}, {@dates.size} in {month_name(month)}"
        } else {
          "The old meter's last number is missing."
        }
      </small>
      if not @note.is_blank() { <small>"“{@note}”"</small> }
    </div>
    <strong class="number">
      if stretch.used is none {
        "Unknown"
      } else {
        "{kwh(@dates.sum(date => use_on(book, date.day_number()) else 0))}"
      }
    </strong>
  </li>
}
