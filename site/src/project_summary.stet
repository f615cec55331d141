// What a project came to.
import locale
import time { Date }
import ../../share/logbook { Logbook }
import ../../share/project { Project }
import ../../share/savings { Finding, ProjectMonth, Uses, least_months, unclear_percent }
import ../../src/overview { Overview }
import ./words { kwh, with_commas }

pub fn rows_of(mine: Overview, project: Project, today: Date) -> List<ProjectMonth> {
  savings.months_of(project.details, Logbook { readings: mine.readings }, mine.trends, today)
}

// Of those that share a date, the one that was added last comes first.
pub fn latest_first(projects: [Project]) -> List<Project> {
  projects.sorted_by(it => (it.details.date, it.id)).reversed()
}

// `children` go above the result.
pub view ProjectSummary(mine: Overview, project: Project, children: view() = view() {}) {
  var today = words.today()
  live rows = rows_of(mine, project, @today)
  live finding = Finding(@rows)
  live counted = @rows.count(row => row.uses() is not none)
  live others = savings.also_included(mine.projects, project.id, @rows)

  <section class="card stack project">
    children()
    <div class="result">
      <p class="finding {tone(@finding)}">{headline(@finding)}</p>
      <p>{explain(@finding, @counted)}</p>
      if not @others.is_empty() {
        <p>"This result includes {latest_first(@others).reversed().map(named).join(", and ")}."</p>
      }
    </div>
    if @finding.sums() is some(sums) {
      <dl class="stats">
        <div><dt>"Expected"</dt><dd class="expected">{kwh(sums.expected)}</dd></div>
        <div><dt>"Used"</dt><dd class="used">{kwh(sums.used)}</dd></div>
      </dl>
      <small class="muted">
        if @counted < 6 {
          "This is an estimate, and rough until about six months count."
        } else {
          "This is an estimate."
        }
      </small>
    }
  </section>
}

// Names a project above its result, and links to its months.
pub view ProjectHeading(project: Project, label: Str? = none) {
  live name = project.details.name

  <hgroup>
    if label is some(text) { <p class="eyebrow">{text}</p> }
    <h2><a href="/projects/{project.id}" aria-label="Month by month for {@name}">{@name}</a></h2>
    <p>{locale.date(project.details.date, :long)}</p>
  </hgroup>
}

table headline(finding: Finding) -> Str {
  :too_early              => "Too early to tell"
  :no_clear_difference(_) => "No clear difference"
  :saved(_)               => "Saved"
  :used_more(_)           => "Used more"
}

table tone(finding: Finding) -> Literal {
  :saved(_)     => "success"
  :used_more(_) => "warning"
  else          => ""
}

fn explain(finding: Finding, counted: Int) -> Text {
  over = "Over {counted} months, you used"
  match finding {
    :too_early => "It takes {least_months} months that count, and this has {counted}."
    :no_clear_difference(_) => "{over} within {unclear_percent}% of what was expected."
    :saved(sums) => "{over} {kwh(sums.difference())} less than expected{or_percent(sums)}."
    :used_more(sums) => "{over} {kwh(sums.difference())} more than expected{or_percent(sums)}."
  }
}

fn or_percent(sums: Uses) -> Text { ", or {with_commas(sums.percent() else return "")}%" }

fn named(project: Project) -> Text {
  "“{project.details.name}” of {locale.date(project.details.date, :long)}"
}
