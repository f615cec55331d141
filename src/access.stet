// Who may see and do what. Queries and mutations get a household's rows from these functions, and
// don't test the user themselves.
import calls
import time { YearMonth }
import server/backend { User }
import server/private_rows
import ../share/comparison { GroupMonth, MeteredHome }
import ../share/logbook { Logbook }
import ../share/trend { Trend }
import ./roles { Role }
import ./state { Home, HomeProjects, State }

// The home that a caller lives in. Only this module can make one.
pub check OwnHome { pub readonly id: Text, pub readonly row: Home }

pub fn own_home(db: State, user: User) -> OwnHome {
  claim if succeeds { db.lives_in(user.id, result.id) }

  resident = db.residents.get(user.id) else fail calls.forbidden(no_home)
  OwnHome {
    id: resident.home_id,
    row: db.homes.get(resident.home_id) else panic("a resident has a home"),
  }
}

const no_home = "You aren't in a household. Set up your home first."

// A form may have been filled in before its sender moved, so a change names the home that it's for.
pub fn home_to_change(db: State, user: User, id: Str) -> OwnHome {
  claim if succeeds { result.id == id and db.lives_in(user.id, id) }

  if not db.lives_in(user.id, id) { fail calls.not_found("You aren't in that household.") }
  own_home(db, user)
}

pub fn check_has_no_home(db: State, user: User) {
  if db.residents.has(user.id) {
    fail calls.invalid("You're already in a household. Leave it before you join another.")
  }
}

pub fn check_may_remove(db: State, user: User, home: OwnHome, other_id: Str) {
  if not db.lives_in(other_id, home.id) { fail calls.not_found("They aren't in your household.") }
  if not db.may_remove(user.id, other_id) {
    fail calls.forbidden("You can only remove someone who joined your household after you.")
  }
}

// Gives the readings of the caller's own home, and no other.
pub fn own_logbook(db: State, user: User) -> Logbook {
  claim before private_rows.read_as(owner) { db.lives_in(user.id, owner) }
  claim if succeeds {
    db.residents.row(user.id) is some(resident) and result == db.logbook_of(resident.home_id)
  }

  open_logbook(db, own_home(db, user).id)
}

// Gives the projects of the caller's own home, and no other.
pub fn own_projects(db: State, user: User) -> HomeProjects {
  claim if succeeds {
    db.residents.row(user.id) is some(resident) and result == db.projects_of(resident.home_id)
  }

  db.projects.get(own_home(db, user).id) else HomeProjects {}
}

pub data GroupFigures { middles: List<GroupMonth> = [], trends: List<Trend> = [] }

// This is the only way that a home's readings reach anyone outside it: as part of its group's
// middles, which the group's households and the organizers may see, or of a neighbor's trends.
// Those are for `trend_months`, and leave out the caller's own home.
pub fn group_figures(
  db: State,
  user: User,
  group_id: Str,
  trend_months: [YearMonth] = [],
) -> GroupFigures {
  spec is_member = db.residents.row(user.id) is some(resident)
    and db.homes.row(resident.home_id) is some(home)
    and home.group_id == group_id
  claim succeeds == (is_member or user.role >= Role.organizer.rank())
  claim if succeeds {
    result.middles == comparison.compare_all_months(metered_homes(db, db.homes_in(group_id)))
  }

  claim if succeeds {
    result.trends
      == trend.trends_in(metered_homes(db, other_homes_in(db, user, group_id)), trend_months)
  }

  if user.role < Role.organizer.rank() and own_home(db, user).row.group_id != group_id {
    fail calls.forbidden("Your home isn't in that group.")
  }

  middles = comparison.compare_all_months(metered_homes(db, db.homes_in(group_id)))
  if trend_months.is_empty() { return GroupFigures { middles } }
  neighbors = metered_homes(db, other_homes_in(db, user, group_id))
  GroupFigures { middles, trends: trend.trends_in(neighbors, trend_months) }
}

fn other_homes_in(db: State, user: User, group_id: Str) -> List<(Text, Home)> {
  spec own = db.residents.row(user.id)?.home_id
  claim result == db.homes_in(group_id).filter(((id, _)) => id != own)
  claim every it in result { it.0 != own and db.homes.row(it.0)?.group_id == group_id }

  own_id = db.residents.get(user.id)?.home_id
  db.homes_in(group_id).filter(((id, _)) => id != own_id)
}

// Gives each home its own readings, and its own "like this since" date.
fn metered_homes(db: State, homes: [(Text, Home)]) -> List<MeteredHome> {
  claim result.size == homes.size
  claim every i, it in result {
    it.logbook == db.logbook_of(homes[i].0) and it.since == homes[i].1.details.since
  }

  homes.map(((id, home)) => MeteredHome {
    logbook: open_logbook(db, id),
    since: home.details.since,
  })
}

fn open_logbook(db: State, home_id: Str) -> Logbook {
  stored = db.logbooks.get(home_id) else return Logbook {}
  stored.read(private_rows.read_as(home_id)) else panic("a logbook is owned by its home")
}
