// Proves that a home's readings reach an outsider only through its group's middles and its
// neighbors' trends, and that its projects don't at all. Nothing calls this code.
import calls { CallError }
import error
import server/backend { Staff, User }
import server/members { Members }
import server/private_rows { Private }
import ../share/comparison { GroupMonth }
import ../share/logbook { Logbook, Reading }
import ../share/project
import ./access { GroupFigures }
import ./account
import ./groups
import ./homes
import ./household
import ./middles
import ./overview
import ./readings
import ./reminders
import ./state { HomeProjects, State }

// Every query that takes `db`, and `household.on_hold`. Add a case for each new one.
pub type Query =
  | my_readings
  | my_overview
  | my_middles
  | middles_of(group_id: Text)
  | my_home
  | has_home
  | my_household
  | held_invitations(accounts: Members)
  | club
  | my_name
  | has_reminder

type Reply =
  | readings(List<Reading>)
  | overview(overview.Overview?)
  | middles(List<GroupMonth>)
  | home(homes.MyHome)
  | people(household.People)
  | addresses(List<Text>)
  | club(groups.Club)
  | text(Text)
  | flag(Bool)
  | refused(CallError)
  | failed(error.Error)

fn answer(db: State, user: User, staff: Staff, asked: Query) -> Reply {
  match asked {
    :my_readings => :readings(readings.list(user, db))
    :my_overview => :overview(overview.get(user, db))
    :my_middles => :middles(middles.of_my_group(user, db))
    :middles_of(group_id) => :middles(middles.of_group(staff, db, group_id))
    :my_home => :home(homes.mine(user, db))
    :has_home => :flag(homes.has_one(user, db))
    :my_household => :people(household.people(user, db))
    :held_invitations(accounts) => :addresses(household.held_addresses(user, db, accounts))
    :club => :club(groups.club(staff, db))
    :my_name => :text(account.my_name(user, db))
    :has_reminder => :flag(reminders.is_on(user, db))
  }
}

// A refusal could give a reading away too.
fn reply_to(db: State, user: User, staff: Staff, asked: Query) -> Reply fails nothing {
  answer(db, user, staff, asked) catch failure {
    match failure {
      CallError(refusal) => :refused(refusal)
      error.Error(fault) => :failed(fault)
    }
  }
}

// Whatever a home's readings become, someone who doesn't live there now is sent the same reply,
// unless that shows the middles of the home's group, or a neighbor's trends, and those have
// changed. This includes an organizer, someone who was removed, and someone who's only invited.
pub fn readings_change_no_reply(
  edit db: State,
  user: User,
  staff: Staff,
  asked: Query,
  home_id: Str,
  other: Logbook?,
) -> ProofOnly<Bool> fails nothing {
  claim result

  // This doesn't call `lives_in`, or a mistake there would change the rule along with the code.
  if db.residents.get(user.id)?.home_id == home_id { return proof_only(true) }

  // One search over all the queries is too long, so those that show no group's figures have their
  // own.
  if not shows_figures(asked) {
    return readings_change_no_plain_reply(edit db, user, staff, asked, home_id, other)
  }

  before = reply_to(db, user, staff, asked)
  figures_before = figures_shown(db, user, staff, asked, home_id)
  replace_logbook(edit db, home_id, other)
  after = reply_to(db, user, staff, asked)
  figures_after = figures_shown(db, user, staff, asked, home_id)

  spec is_hidden = identical(before, after) or not identical(figures_before, figures_after)
  prove if asked is :my_overview { is_hidden }
  proof_only(is_hidden)
}

fn shows_figures(asked: Query) -> Bool { asked is :middles_of(_) | :my_middles | :my_overview }

fn readings_change_no_plain_reply(
  edit db: State,
  user: User,
  staff: Staff,
  asked: Query,
  home_id: Str,
  other: Logbook?,
) -> ProofOnly<Bool> fails nothing {
  proved require db.residents.row(user.id)?.home_id != home_id and not shows_figures(asked)
  claim result

  before = reply_to(db, user, staff, asked)
  replace_logbook(edit db, home_id, other)
  after = reply_to(db, user, staff, asked)
  proof_only(identical(before, after))
}

fn replace_logbook(edit db: State, home_id: Str, other: Logbook?) {
  if other is some(book) {
    db.logbooks.put(home_id, Private(home_id, book))
  } else {
    db.logbooks.remove(home_id)
  }
}

// The figures of the home's group that this query is meant to show to this caller, if any. They're
// its middles, and in the overview the neighbors' trends too.
fn figures_shown(db: State, user: User, staff: Staff, asked: Query, home_id: Str) -> GroupFigures? {
  group_id = try db.homes.get(home_id)?.group_id
  match asked {
    :middles_of(id) if id == group_id => {
      access.group_figures(db, User.of_staff(staff), group_id) catch _ { return none }
    }
    :my_middles | :my_overview => {
      own_home = try db.homes.get((try db.residents.get(user.id)).home_id)
      if own_home.group_id != group_id { return none }
      projects = access.own_projects(db, user).list catch _ { return none }
      months = if asked is :my_overview { project.months_of_all(projects) } else { [] }
      access.group_figures(db, user, group_id, trend_months: months) catch _ { return none }
    }
    else => none
  }
}

// Whatever a home's projects become, someone who doesn't live there now is sent the same reply.
pub fn projects_change_no_reply(
  edit db: State,
  user: User,
  staff: Staff,
  asked: Query,
  home_id: Str,
  other: HomeProjects?,
) -> ProofOnly<Bool> fails nothing {
  claim result

  if db.residents.get(user.id)?.home_id == home_id { return proof_only(true) }

  before = reply_to(db, user, staff, asked)
  if other is some(row) { db.projects.put(home_id, row) } else { db.projects.remove(home_id) }
  after = reply_to(db, user, staff, asked)
  proof_only(identical(before, after))
}

// Whatever a home's readings become, its own household is sent the same trends.
pub fn own_readings_move_no_trend(edit db: State, user: User, other: Logbook?) -> ProofOnly<Bool> {
  claim if succeeds { result }

  home_id = db.residents.get(user.id)?.home_id else return proof_only(true)
  before = overview.get(user, db)?.trends
  replace_logbook(edit db, home_id, other)
  after = overview.get(user, db)?.trends
  proof_only(identical(before, after))
}
