// An organizer's view of one group: its middle, and how many of its homes cover each month.
import fields
import time { Date }
import extra/data_table
import extra/data_table { column }
import ../../share/comparison { GroupMonth }
import ../../share/housing { least_homes }
import ../../src/groups
import ../../src/middles
import ./layout { Shell }
import ./line_chart { LineChart, Point }
import ./words { kwh, month_and_year, rose_or_fell }

view GroupScreen(id: Text) at "/club/{id}" in Shell {
  live club = await Server.groups.club()
  live history = await Server.middles.of_group(id)
  live name = @club.groups.first_where(group => group.id == id)?.details.name else ""
  live size = @club.homes.count(home => home.placement.group_id == id)

  <title>{@name}</title>
  <header>
    <hgroup>
      <h1>{@name}</h1>
      <p>"{@size.with_noun("home", "homes")}. You can see their middle, but not their readings."</p>
    </hgroup>
    <a class="button" href="/club">"All groups"</a>
  </header>
  if @history.any(it => it.middle is not none) {
    <LineChart title="The group's line" points={points_of(@history)}/>
  } else {
    <p class="empty">
      "The group's line will start once {least_homes} of its homes cover the same month."
    </p>
  }
  <section>
    <h2>"Month by month"</h2>
    <CoverageTable history={@history} size={@size}/>
  </section>
}

fn points_of(history: [GroupMonth]) -> List<Point> {
  (some(first), some(last)) = (history.first(), history.last()) else return []
  first.month.through(last.month).map(month => Point {
    month,
    own: none,
    middle: history.first_where(it => it.month == month)?.middle,
  })
}

data CoverageRow { start: Date, homes: Int, middle: Int?, change: Int? }

CoverageRow is fields.Fields

view CoverageTable(history: List<GroupMonth>, size: Int) {
  live columns = [
    column("start", "Month"),
    column("homes", "Homes", numeric: true),
    column("middle", "Middle", numeric: true),
    column("change", "Typical daily use", numeric: true),
  ]
  live rows = history.map(it => CoverageRow {
    start: it.month.first_day(),
    homes: it.homes,
    middle: it.middle,
    change: it.change,
  })

  live table = data_table.table(@rows, row => "{row.start}", @columns, default_sort: "-start")

  <data_table.Table
    table={@table}
    label="The group's months"
    empty="No home covers a whole month yet."
    cards={false}
    class="pin-first"
  >
    view cell(row, field) {
      match field {
        "start" => "{month_and_year(row.start.year_month())}"
        "homes" => "{row.homes} of {size}"
        "middle" => "{row.middle.map(kwh) else "–"}"
        else => "{row.change.map(rose_or_fell) else "–"}"
      }
    }
  </data_table.Table>
  <data_table.Footer table={@table}/>
}
