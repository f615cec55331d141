// The first screen has a household's line against its group's.
import ../../share/comparison { MeteredHome }
import ../../share/logbook { Logbook }
import ../../src/overview { Overview }
import ./home_forms { NewHomeForm }
import ./layout { Shell }
import ./line_chart { LineChart, Point }
import ./months { all_months }
import ./reading_forms { AddReadingButton }

view OverviewScreen() at "/" in Shell {
  live found = await Server.overview.get()

  if @found is some(mine) {
    <HomeOverview mine={mine}/>
  } else {
    <h1>"Welcome to the club"</h1>
    <NewHomeForm/>
  }
}

view HomeOverview(mine: Overview) {
  live metered = MeteredHome {
    logbook: Logbook { readings: mine.readings },
    since: mine.home.details.since,
  }

  live history = all_months(@metered, mine.middles)

  <header>
    <hgroup>
      <h1>{mine.home.details.name}</h1>
      if mine.home.group is some(group) { <p>"Compared with “{group.name}”"</p> }
    </hgroup>
    <AddReadingButton home_id={mine.home.id} saved={mine.readings}/>
  </header>
  if @history.any(it => it.whole_use() is not none or it.group.middle is not none) {
    <LineChart
      title="Your line and your group's"
      points={@history.map(it => Point {
        month: it.month,
        own: it.whole_use(),
        middle: it.group.middle,
      })}
    />
  }
}
