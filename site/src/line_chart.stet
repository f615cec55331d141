// A home's line and the one that it's set against, month by month. Everything is placed in percent,
// so that the chart fills any width while its text keeps its size.
import locale
import time { Date, YearMonth }
import ../../share/calendar { length_of }
import ../../share/project { Project }
import ./scale { Scale }
import ./words { few_homes, kwh, month_and_year, with_commas }

// A line has a gap where its value is none.
pub data Point { key month: YearMonth, own: i128?, other: i128? }

pub table Against | own_label: Str | other_label: Str {
  middle          | "Your home"    | "Middle of the group"
  expected        | "Used"         | "Expected"
}

table Span   | label: Str | months: Int {
  year       | "1 year"   | 13
  two_years  | "2 years"  | 25
  five_years | "5 years"  | 61
}

// `points` has to have every month from its first to its last. A span has one month more than its
// label says, so that it reaches back to the same season. The projects that are `marked` are
// numbered in the order given.
pub view LineChart(
  title: Str,
  points: List<Point>,
  against: Against = :middle,
  marked: List<Project> = [],
) {
  var span = Span.year
  live end = (points.find_last_where(it => it.own is not none or it.other is not none) else -1) + 1
  live shown = points[max(0, @end - @span.months)..@end].list()

  <figure class="card stack">
    <div class="row">
      <hgroup><h2>{title}</h2><p>"In kWh a month"</p></hgroup>
      if @end > Span.year.months {
        <div class="segmented end" role="group" aria-label="Span">
          for choice in Span.all {
            <button aria-pressed={choice == @span} on.click={@span = choice}>{choice.label}</button>
          }
        </div>
      }
    </div>
    <figcaption class="row muted">
      if @shown.any(it => it.own is not none) { <span class="key own">{against.own_label}</span> }
      if @shown.any(it => it.other is not none) {
        <span class="key middle">{against.other_label}</span>
      }
    </figcaption>
    <Plot points={@shown} against={against} marked={marked}/>
    if not marked.is_empty() {
      <ol class="marked" aria-label="Your projects">
        for i, project in marked {
          place = Place(@shown, project.details.date)
          <li>
            <span class="flag" class.outside={place is not :within(_)}>"{i + 1}"</span>
            <span>
              <a href="/projects/{project.id}">{project.details.name}</a>
              ", {locale.date(project.details.date)}"
              if place is :before { " (before these months)" }
              if place is :after { " (after these months)" }
            </span>
          </li>
        }
      </ol>
    }
  </figure>
}

view Plot(points: List<Point>, against: Against, marked: List<Project>) {
  live axis = Scale(points.map(it => max(it.own else 0, it.other else 0)).max() else 0)

  <div
    class="plot"
    class.crowded={points.size > 6}
    class.long={points.size > Span.year.months}
    class.longest={points.size > Span.two_years.months}
  >
    <svg aria-hidden="true">
      for mark in @axis.marks() {
        <line class="rule" x1="0" x2="100%" y1="{@axis.depth(mark)}%" y2="{@axis.depth(mark)}%"/>
        <text x="-8" y="{@axis.depth(mark)}%">{with_commas(mark)}</text>
      }
      <g class="middle"><Line values={points.map(it => it.other)} axis={@axis}/></g>
      <g class="own"><Line values={points.map(it => it.own)} axis={@axis}/></g>
    </svg>
    for i, point in points {
      <MonthColumn point={point} against={against} is_first={i == 0}/>
    }
    for i, project in marked {
      place = Place(points, project.details.date)
      <span class="mark tier-{i % 3}" style.left="{place.across()}%" aria-hidden="true">
        <span class="flag" class.outside={place is not :within(_)}>"{i + 1}"</span>
      </span>
    }
  </div>
}

// Where a date is on the chart. One that's outside its months is marked at the edge.
type Place = before | within(percent: F64) | after

fn Place.new(points: [Point], date: Date) -> Place {
  month = date.year_month()
  position = points.find_where(it => it.month == month)
    else return if points.any(it => it.month < month) { :after } else { :before }
  :within(100.0 * (F64(position) + F64(date.day - 1) / F64(length_of(month))) / F64(points.size))
}

fn Place.across(self) -> F64 {
  match self {
    :before => 0.0
    :within(percent) => percent
    :after => 100.0
  }
}

view Line(values: List<i128?>, axis: Scale) {
  for i in 1..values.size {
    (some(from), some(to)) = (values[i - 1], values[i]) else continue
    <line
      x1="{across(i - 1, values.size)}%"
      y1="{axis.depth(from)}%"
      x2="{across(i, values.size)}%"
      y2="{axis.depth(to)}%"
    />
  }
  for i in 0..values.size {
    value = values[i] else continue
    <circle cx="{across(i, values.size)}%" cy="{axis.depth(value)}%" r="4"/>
  }
}

// How far across the chart the middle of a column is, in percent.
fn across(position: Int, count: Int) -> F64 { 100.0 * (F64(position) + 0.5) / F64(count) }

view MonthColumn(point: Point, against: Against, is_first: Bool) {
  live number = point.month.month

  <a
    class="month"
    class.quarter={@number % 3 == 1}
    href={if point.own is not none { "/months/{point.month}" }}
    tabindex="0"
    aria-label={summary(point, against)}
    data-tip={summary(point, against)}
  >
    <span class="label">
      <span class="name">{locale.month_name(@number, short: true)}</span>
      if @number == 1 or (is_first and @number <= 10) { <b>"{point.month.year}"</b> }
    </span>
  </a>
}

fn summary(point: Point, against: Against) -> Text {
  var parts = List<Text>()
  if point.own is some(own) { parts.push("{against.own_label.lower_ascii()} {kwh(own)}") }
  parts.push(match (against, point.other) {
    (:middle, some(middle)) => "middle {kwh(middle)}"
    (:middle, none) => few_homes.lower_ascii()
    (:expected, some(expected)) => "expected {kwh(expected)}"
    (:expected, none) => "doesn't count"
  })

  "{month_and_year(point.month)}: {parts.join(", ")}"
}
