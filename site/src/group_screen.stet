// An organizer's view of one group: its middle, and how many of its homes cover each month.
import fields
import time { Date, YearMonth }
import extra/data_table
import extra/data_table { column }
import ../../share/comparison { GroupMonth }
import ../../share/housing { least_homes }
import ../../src/groups
import ../../src/middles
import ./layout { Shell }
import ./line_chart { LineChart, Point }
import ./words { few_homes, kwh, month_and_year, rose_or_fell }

view GroupScreen(id: Text) at "/club/{id}" in Shell {
  live club = await Server.groups.club()
  live history = await Server.middles.of_group(id)
  live name = @club.groups.first_where(group => group.id == id)?.details.name else ""
  live size = @club.homes.count(home => home.placement.group_id == id)

  <title>{@name}</title>
  <header>
    <hgroup>
      <h1>{@name}</h1>
      <p>"{@size.with_noun("home", "homes")}. You can see their middle, but not their readings."</p>
    </hgroup>
    <a class="button" href="/club">"All groups"</a>
  </header>
  if not @history.is_empty() {
    <LineChart title="The group's line" points={points_of(@history)}/>
  } else {
    <p class="empty">
      "The group's line will start once {least_homes} of its homes cover the same month."
    </p>
  }
  <section>
    <h2>"Month by month"</h2>
    <CoverageTable history={@history} size={@size}/>
  </section>
}

// Gives every month from the first that has a middle to the last.
fn with_gaps(history: [GroupMonth]) -> List<(YearMonth, GroupMonth?)> {
  (some(first), some(last)) = (history.first(), history.last()) else return []
  first.month.through(last.month)
    .map(month => (month, history.first_where(it => it.month == month)))
}

fn points_of(history: [GroupMonth]) -> List<Point> {
  with_gaps(history).map(((month, group)) => Point { month, own: none, other: group?.middle })
}

data CoverageRow { start: Date, homes: Int?, middle: Int?, change: Int? }

CoverageRow is fields.Fields

view CoverageTable(history: List<GroupMonth>, size: Int) {
  live columns = [
    column("start", "Month"),
    column("homes", "Homes", numeric: true),
    column("middle", "Middle", numeric: true),
    column("change", "Typical daily use", numeric: true),
  ]
  live rows = with_gaps(history).map(((month, group)) => CoverageRow {
    start: month.first_day(),
    homes: group?.homes,
    middle: group?.middle,
    change: group?.change,
  })

  live table = data_table.table(@rows, row => "{row.start}", @columns, default_sort: "-start")

  <data_table.Table
    table={@table}
    label="The group's months"
    empty="{few_homes} cover any one month."
    cards={false}
    class="pin-first"
  >
    view cell(row, field) {
      match field {
        "start" => "{month_and_year(row.start.year_month())}"
        "homes" => if row.homes is some(homes) {
          "{homes} of {size}"
        } else {
          <span class="muted">{few_homes}</span>
        }
        "middle" => "{row.middle.map(kwh) else "–"}"
        else => "{row.change.map(rose_or_fell) else "–"}"
      }
    }
  </data_table.Table>
  <data_table.Footer table={@table}/>
}
