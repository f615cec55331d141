// Sets a household's use between a bill's two dates against its group's.
import time { Date }
import ../../share/bill { BadDates, Difference, Period, most_days }
import ../../share/comparison { MeteredHome }
import ../../share/logbook { Logbook, Reading }
import ../../src/homes { MyHome }
import ../../src/middles
import ./layout { Field }
import ./words { above_or_below, daily_rate, few_homes, kwh, month_and_year }

pub view BillCheck(home: MyHome, saved: List<Reading>) {
  var from: Date? = none
  var to: Date? = none

  <section class="card stack bill">
    <hgroup>
      <h2>"Check a bill"</h2>
      <p>"It runs from the start of its first date to the start of its second."</p>
    </hgroup>
    <div class="dates" data-never-store="">
      <Field label="From" type="date" min="2000-01-01" max="9999-12-31" value={edit @from}/>
      <Field label="To" type="date" min="2000-01-01" max="9999-12-31" value={edit @to}/>
    </div>
    <div role="status">
      match entered(@from, @to) {
        :unfinished => <p class="muted">"Enter two valid dates, in 2000 or later."</p>
        :refused(reason) => <p class="danger">{explain(reason)}</p>
        :period(period) => <Figures period={period} home={home} saved={saved}/>
      }
    </div>
  </section>
}

type Entry = unfinished | refused(BadDates) | period(Period)

fn entered(from: Date?, to: Date?) -> Entry {
  (some(first), some(second)) = (from, to) else return :unfinished
  :period(Period(first, second) catch reason { return :refused(reason) })
}

fn explain(reason: BadDates) -> Text {
  match reason {
    :too_early => "Enter dates in 2000 or later."
    :not_in_order => "The second date has to be after the first."
    :too_long => "The dates can be at most {most_days} days apart."
  }
}

view Figures(period: Period, home: MyHome, saved: List<Reading>) {
  live metered = MeteredHome { logbook: Logbook { readings: saved }, since: home.details.since }
  live own = period.use_in(@metered.logbook)

  <dl class="stats">
    <div>
      <dt>"Your home"</dt>
      if @own.whole() is some(used) {
        <dd class="own">{kwh(used)}</dd>
        <dd>
          "{period.days().with_noun("day", "days")}, "
          "{daily_rate(used, period.days())} kWh a day"
        </dd>
      } else {
        <NoFigure reason="{@own.missing_days.with_noun("day isn't", "days aren't")} covered"/>
      }
    </div>
    if home.group is not none {
      <Comparison period={period} home={@metered} has_use={@own.whole() is not none}/>
    }
  </dl>
}

// The middles are asked for here, so that the Readings screen doesn't wait for them.
view Comparison(period: Period, home: MeteredHome, has_use: Bool) {
  live months = Server.middles.of_my_group()
  live middle = @months.map(middles => period.middle_in(middles))

  <div>
    <dt>"Middle of the group"</dt>
    match @middle {
      some(:about(units)) => {
        <dd class="middle">"About {kwh(units)}"</dd>
        <dd>"Estimated from whole months"</dd>
      }
      some(:lacks(month)) => <NoFigure reason="{few_homes} cover all of {month_and_year(month)}"/>
      none => <NoFigure reason="{@months.failure?.message else "Loading…"}"/>
    }
  </div>
  if has_use and @middle is some(:about(units)) {
    <AgainstTheMiddle difference={period.difference(home, units)}/>
  }
}

view AgainstTheMiddle(difference: Difference) {
  <div>
    <dt>"Against the middle"</dt>
    match difference {
      :by(above, own) => {
        <dd>{above_or_below(above)}</dd>
        <dd>
          "Your use counts as {kwh(own)} here, since it's evened out over whole months like the middle"
        </dd>
      }
      :home_was_different => <NoFigure reason="Before your home changed"/>
      :not_covered(month) => {
        <NoFigure reason="Your readings don't cover all of {month_and_year(month)}"/>
      }
    }
  </div>
}

view NoFigure(reason: Str) {
  <dd>"–"</dd>
  <dd>{reason}</dd>
}
