// How one project's result was worked out, month by month.
import fields
import locale
import time { Date }
import extra/data_table
import extra/data_table { column }
import ../../share/long_gaps { most_days_for_a_trend }
import ../../share/project { Project }
import ../../share/savings { ProjectMonth, Standing }
import ../../src/overview { Overview }
import ./layout { Shell }
import ./line_chart { LineChart, Point }
import ./project_summary { ProjectSummary, rows_of }
import ./words { kwh, month_and_year }

view ProjectScreen(id: Int) at "/projects/{id}" in Shell {
  live found = await Server.overview.get()

  if @found is some(mine) and mine.projects.first_where(it => it.id == id) is some(project) {
    <Workings mine={mine} project={project}/>
  } else {
    <title>"Projects"</title>
    <p class="empty">"Your home has no such project."<a href="/projects">"All projects"</a></p>
  }
}

view Workings(mine: Overview, project: Project) {
  var today = words.today()
  live rows = rows_of(mine, project, @today)

  <title>{project.details.name}</title>
  <header>
    <hgroup>
      <h1>{project.details.name}</h1>
      <p>{locale.date(project.details.date, :long)}</p>
    </hgroup>
    <a class="button" href="/projects">"All projects"</a>
  </header>
  <ProjectSummary mine={mine} project={project}/>
  if @rows.any(row => row.uses() is not none) {
    <LineChart
      title="Expected against used"
      against={:expected}
      points={@rows.map(row => Point {
        month: row.month,
        own: row.uses()?.used,
        other: row.uses()?.expected,
      })}
    />
  }
  <section>
    <hgroup>
      <h2>"Month by month"</h2>
      <p>"Your expected use is your total of a year before, moved by your neighbors' trend."</p>
    </hgroup>
    <RowsTable months={@rows}/>
  </section>
}

// What the table sorts by.
data Row { start: Date, year_before: Int?, trend: Int?, expected: i128?, used: Int? }

Row is fields.Fields

view RowsTable(months: List<ProjectMonth>) {
  live columns = [
    column("start", "Month"),
    column("year_before", "A year before", numeric: true),
    column("trend", "Trend", numeric: true),
    column("expected", "Expected", numeric: true),
    column("used", "Used", numeric: true),
    column("standing", "Counts?", sortable: false, cell_class: "wraps", has_data: false),
  ]
  live rows = months.map(it => Row {
    start: it.month.first_day(),
    year_before: it.year_before,
    trend: it.trend,
    expected: it.uses()?.expected,
    used: it.used,
  })

  live table = data_table.table(@rows, row => "{row.start}", @columns, default_sort: "start")

  <data_table.Table
    table={@table}
    label="The project's months"
    empty="No whole month has ended since this project."
  >
    view cell(row, field) {
      month = row.start.year_month()
      match field {
        "start" => "{month_and_year(month)}"
        "year_before" => "{row.year_before.map(kwh) else "–"}"
        "trend" => "{row.trend.map(signed_percent) else "–"}"
        "expected" => "{row.expected.map(kwh) else "–"}"
        "used" => "{row.used.map(kwh) else "–"}"
        else => if months.first_where(it => it.month == month) is some(shown) {
          <Remark standing={shown.standing}/>
        }
      }
    }
  </data_table.Table>
}

fn signed_percent(percent: Int) -> Text {
  "{if percent > 0 { "+" } else { "" }}{percent.with_commas()}%"
}

view Remark(standing: Standing) {
  <span class.muted={standing is not :counts(_)}>
    match standing {
      :counts(_) => <span class="badge primary">"Counts"</span>
      :unmeasured(:not_covered) => "Your readings don't cover it"
      :unmeasured(:year_before_not_covered) => {
        "Your readings don't cover the year before. "
        <a href="/readings">"Try pasting old bills"</a>
      }
      :unmeasured(
        :too_far_apart
      ) => "Your readings are too far apart (over {most_days_for_a_trend} days)"
      :unmeasured(:nothing_used_before) => "You used nothing a year before"
      :too_few_neighbors => "Fewer than three neighbors"
    }
  </span>
}
