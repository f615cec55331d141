// The first screen has a household's line against its group's.
import ../../src/overview { Overview }
import ./layout { Shell }
import ./line_chart { LineChart, Point }
import ./month_summary { MonthSummary }
import ./months { all_months, metered_home }
import ./months_table { MonthsTable }
import ./newcomer { Newcomer }
import ./next_steps { NextSteps }
import ./project_summary { ProjectHeading, ProjectSummary, latest_first }
import ./reading_forms { AddReadingButton }
import ./welcome { Street }

view OverviewScreen() at "/" in Shell {
  live found = await Server.overview.get()

  if @found is some(mine) {
    <HomeOverview mine={mine}/>
  } else {
    <Newcomer/>
  }
}

view HomeOverview(mine: Overview) {
  live history = all_months(metered_home(mine), mine.middles)
  live projects = latest_first(mine.projects)

  // A month that has been compared says more than a later one that's waiting for the neighbors.
  live last_compared = @history.last_where(it => it.difference() is not none)
  live featured = if @last_compared is none {
    @history.last_where(it => it.own.missing_days == 0)
  } else {
    @last_compared
  }

  <header>
    <hgroup>
      <h1>{mine.home.details.name}</h1>
      if mine.home.group is some(group) { <p>"Compared with “{group.name}”"</p> }
    </hgroup>
    <AddReadingButton home_id={mine.home.id} saved={mine.readings}/>
  </header>
  <NextSteps mine={mine}/>
  if @featured is some(featured) { <MonthSummary shown={featured}/> }
  if @projects.first() is some(latest) {
    <ProjectSummary mine={mine} project={latest}>
      <ProjectHeading project={latest} label="Latest project"/>
    </ProjectSummary>
  }
  if @history.any(it => it.own.whole() is not none or it.group is not none) {
    <LineChart
      title="Your line and your group's"
      points={@history.map(it => Point {
        month: it.month,
        own: it.own.whole(),
        other: it.group?.middle,
      })}
      marked={@projects.reversed()}
    />
  } else {
    <div class="empty">
      <div><Street/></div>
      <p>"Your line will start here, once your readings cover a whole calendar month."</p>
    </div>
  }
  if mine.readings.size > 1 {
    <section>
      <h2>"Month by month"</h2>
      <MonthsTable history={@history}/>
    </section>
  }
}
