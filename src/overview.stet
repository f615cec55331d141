// All that a household's charts are drawn from, as of one moment.
import server/backend { User }
import ../share/comparison { GroupMonth }
import ../share/logbook { Reading }
import ../share/project { Project }
import ../share/trend { Trend }
import ./access { GroupFigures }
import ./homes { MyHome }
import ./readings
import ./state { State }

pub data Overview {
  home: MyHome,
  readings: List<Reading>,
  middles: List<GroupMonth>,
  projects: List<Project>,
  trends: List<Trend>,  // for the projects' months
}

// This is none for someone who has no home yet.
export query get(user: User, db: State) -> Overview? {
  if not homes.has_one(user, db) { return none }
  projects = access.own_projects(db, user).list
  group = figures_for(user, db, projects)
  Overview {
    home: homes.mine(user, db),
    readings: readings.list(user, db),
    middles: group.middles,
    projects,
    trends: group.trends,
  }
}

// Gives the middles of the caller's group, and the neighbors' trends for these projects' months.
fn figures_for(user: User, db: State, projects: [Project]) -> GroupFigures {
  group_id = access.own_home(db, user).row.group_id else return GroupFigures {}
  access.group_figures(db, user, group_id, trend_months: project.months_of_all(projects))
}
