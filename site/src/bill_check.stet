// Sets a household's use between a bill's two dates against its group's.
import time { Date }
import ../../share/bill { BadDates, Period, most_days }
import ../../share/logbook { Logbook, Reading }
import ../../src/homes { MyHome }
import ../../src/middles
import ./layout { Field }
import ./words { above_or_below, daily_rate, few_homes, kwh }

pub view BillCheck(home: MyHome, saved: List<Reading>) {
  var from: Date? = none
  var to: Date? = none

  <section class="card stack bill">
    <hgroup>
      <h2>"Check a bill"</h2>
      <p>"It runs from the start of its first date to the start of its second."</p>
    </hgroup>
    <div class="dates" data-never-store="">
      <Field label="From" type="date" min="2000-01-01" max="9999-12-31" value={edit @from}/>
      <Field label="To" type="date" min="2000-01-01" max="9999-12-31" value={edit @to}/>
    </div>
    <div role="status">
      match entered(@from, @to) {
        :unfinished => <p class="muted">"Enter two valid dates, in 2000 or later."</p>
        :refused(reason) => <p class="danger">{explain(reason)}</p>
        :period(period) => <Figures period={period} home={home} saved={saved}/>
      }
    </div>
  </section>
}

type Entry = unfinished | refused(BadDates) | period(Period)

fn entered(from: Date?, to: Date?) -> Entry {
  (some(first), some(second)) = (from, to) else return :unfinished
  :period(Period(first, second) catch reason { return :refused(reason) })
}

fn explain(reason: BadDates) -> Text {
  match reason {
    :too_early => "Enter dates in 2000 or later."
    :not_in_order => "The second date has to be after the first."
    :too_long => "The dates can be at most {most_days} days apart."
  }
}

view Figures(period: Period, home: MyHome, saved: List<Reading>) {
  live own = period.use_in(Logbook { readings: saved })

  <dl class="stats">
    <div>
      <dt>"Your home"</dt>
      if @own.whole() is some(used) {
        <dd class="own">{kwh(used)}</dd>
        <dd>
          "{period.days().with_noun("day", "days")}, "
          "{daily_rate(used, period.days()).to_fixed(1)} kWh a day"
        </dd>
      } else {
        <dd>"–"</dd>
        <dd>"{@own.missing_days.with_noun("day isn't", "days aren't")} covered"</dd>
      }
    </div>
    if home.group is not none {
      <Comparison period={period} used={period.compared_use(Logbook { readings: saved })} since={home.details.since}/>
    }
  </dl>
}

// The middles are asked for here, so that the Readings screen doesn't wait for them.
view Comparison(period: Period, used: Int?, since: Date?) {
  live months = Server.middles.of_my_group()
  live middle = period.middle_in(@months else [])

  <div>
    <dt>"Middle of the group"</dt>
    if @middle is some(units) {
      <dd class="middle">"About {kwh(units)}"</dd>
      <dd>"Estimated from whole months"</dd>
    } else {
      <dd>"–"</dd>
      <dd>
        if @months is none { "{@months.failure?.message else "Loading…"}" } else { {few_homes} }
      </dd>
    }
  </div>
  if used is some(own) and @middle is some(units) {
    <div>
      <dt>"Against the middle"</dt>
      if since is some(changed) and period.from < changed {
        <dd>"–"</dd>
        <dd>"Before your home changed"</dd>
      } else {
        <dd>{above_or_below(own - units)}</dd>
      }
    </div>
  }
}
