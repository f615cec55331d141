// A household's months as a table, with the reason for each one that isn't compared.
import fields
import time { Date }
import extra/data_table
import extra/data_table { column }
import ./month_summary { tone }
import ./months { HomeMonth, Obstacle }
import ./words { above_or_below, few_homes, kwh, month_and_year }

// What the table sorts by.
data MonthRow { start: Date, own: Int?, middle: Int?, homes: Int?, difference: Int? }

MonthRow is fields.Fields

pub view MonthsTable(history: List<HomeMonth>) {
  live columns = [
    column("start", "Month"),
    column("own", "Your home", numeric: true),
    column("middle", "Middle", numeric: true),
    column("homes", "Homes", numeric: true, cell_class: "wraps"),
    column("difference", "Difference", numeric: true),
    column("outcome", "How it went", sortable: false, cell_class: "wraps", has_data: false),
  ]
  live rows = history.map(it => MonthRow {
    start: it.month.first_day(),
    own: it.own.whole(),
    middle: it.group?.middle,
    homes: it.group?.homes,
    difference: it.difference(),
  })

  live table = data_table.table(@rows, row => "{row.start}", @columns, default_sort: "-start")

  <data_table.Table table={@table} label="Month by month" class="pin-first">
    view cell(row, field) {
      month = row.start.year_month()
      match field {
        "start" => <a class="row-link" href="/months/{month}">{month_and_year(month)}</a>
        "own" => "{row.own.map(kwh) else "–"}"
        "middle" => "{row.middle.map(kwh) else "–"}"
        "homes" => if row.homes is some(homes) {
          "{homes}"
        } else {
          <span class="muted">{few_homes}</span>
        }
        "difference" => "{row.difference.map(above_or_below) else "–"}"
        else => if history.first_where(it => it.month == month) is some(shown) {
          <Outcome shown={shown}/>
        }
      }
    }
  </data_table.Table>
  <data_table.Footer table={@table}/>
}

view Outcome(shown: HomeMonth) {
  if shown.verdict() is some(found) {
    <span class="badge {tone(found)}">{found.label}</span>
  } else if shown.own.missing_days > 0 {
    <span class="muted">"{shown.own.missing_days.with_noun("day", "days")} not covered"</span>
  } else if shown.compared is none {
    <span class="muted">"Before your home changed"</span>
  } else if shown.group is none {
    <span class="muted">"Too few homes"</span>
  } else {
    <span class="muted">{in_short(shown.obstacle)}</span>
  }
}

table in_short(obstacle: Obstacle) -> Str {
  :no_month_before     => "Month before isn't compared"
  :nothing_used_before => "Nothing used the month before"
  :too_far_apart(_)    => "Readings too far apart"
  :too_few_changes     => "Too few homes have a change"
}
