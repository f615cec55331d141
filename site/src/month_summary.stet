// What one month came to, and how it compares.
import icons { Icon }
import locale
import ../../share/calendar { length_of }
import ../../share/long_gaps { most_days_for_a_verdict }
import ../../share/verdict { Verdict }
import ./months { HomeMonth, Obstacle }
import ./words { above_or_below, daily_rate, few_homes, kwh, month_and_year, rose_or_fell }

pub view MonthSummary(shown: HomeMonth) {
  <section class="card stack summary">
    if shown.verdict() is some(found) {
      <div class="verdict {tone(found)}-tone">
        <VerdictIcon found={found}/>
        <hgroup>
          <p class="eyebrow">{month_and_year(shown.month)}</p>
          <h2>{found.headline}</h2>
          <p class="reason">
            "From the month before, your daily use {rose_or_fell(shown.change else 0)}. "
            "In a typical home of your group, it {rose_or_fell(shown.group?.change else 0)}."
          </p>
        </hgroup>
      </div>
    } else {
      <hgroup>
        <p class="eyebrow">{month_and_year(shown.month)}</p>
        if shown.difference() is not none {
          <p class="reason">"There's no verdict, because {explain(shown.obstacle)}."</p>
        }
      </hgroup>
    }
    <Figures shown={shown}/>
  </section>
}

fn explain(obstacle: Obstacle) -> Text {
  match obstacle {
    :no_month_before => "the month before isn't compared"
    :nothing_used_before => "your home used nothing in the month before"
    :too_far_apart(gap) => {
      (from, to) = (locale.date(gap.from, :long), locale.date(gap.to, :long))
      "your readings of {from} and {to} are more than {most_days_for_a_verdict} days apart"
    }
    :too_few_changes => "too few homes have a change from the month before"
  }
}

pub table tone(found: Verdict) -> Literal {
  :up_at_home   => "warning"
  :down_at_home => "success"
  else          => "primary"
}

view VerdictIcon(found: Verdict) {
  <span class="emblem">
    match found {
      :in_step => <Icon name={icons.equal}/>
      :everybody_up => <Icon name={icons.trending_up}/>
      :everybody_down => <Icon name={icons.trending_down}/>
      :up_at_home => <Icon name={icons.house_plug}/>
      :down_at_home => <Icon name={icons.leaf}/>
    }
  </span>
}

view Figures(shown: HomeMonth) {
  live days = length_of(shown.month)

  <dl class="stats">
    <div>
      <dt>"Your home"</dt>
      <dd class="own">
        if shown.own.missing_days < @days { "{kwh(shown.own.used)}" } else { "–" }
      </dd>
      if shown.own.missing_days == 0 {
        <dd>"{daily_rate(shown.own.used, @days)} a day"</dd>
      } else {
        <dd>"{@days - shown.own.missing_days} of {@days} days covered"</dd>
      }
    </div>
    <div>
      <dt>"Middle of the group"</dt>
      if shown.group is some(group) {
        <dd class="middle">{kwh(group.middle)}</dd>
        <dd>"From {group.homes} homes"</dd>
      } else {
        <dd>"–"</dd>
        <dd>{few_homes}</dd>
      }
    </div>
    if shown.difference() is some(difference) {
      <div><dt>"Against the middle"</dt><dd>{above_or_below(difference)}</dd></div>
    }
    if shown.year_before is some(earlier) {
      <div><dt>"You, a year before"</dt><dd>{kwh(earlier)}</dd></div>
    }
  </dl>
}
