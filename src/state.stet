// What the server saves. rules.stet has the rules that every change to it has to follow.
part rules

import time
import server/members
import server/private_rows { Private }
import server/saved_state
import server/store
import ../share/housing { GroupDetails, HomeDetails }
import ../share/logbook { Logbook }
import ../share/project { Project, most_projects }
import ./roles { Role }

// A form shows the message that follows each `where`.
pub type UserName = Text
  where not it.is_blank() and it.char_count() <= 100, "Enter a name of up to 100 characters."

pub data Group { details: GroupDetails }

pub data Home { details: HomeDetails, group_id: Text? = none }
pub data HomeIndexes { group: store.Index<Text> }

pub HomeIndexes is store.Indexes<Text, Home> {
  fn add_keys(edit self, _id: Text, home: Home) {
    if home.group_id is some(group_id) { @group.add(group_id) }
  }
}

// The projects are in the order that they were added. Each home counts its own ids, since the
// store's come from a counter that other households see.
pub data HomeProjects { list: List<Project> = [], last_id: Int = 0 }
  where list.size <= most_projects

pub data Resident { home_id: Text, joined: Moment }
pub data ResidentIndexes { home: store.Index<Text> }

pub ResidentIndexes is store.Indexes<Text, Resident> {
  fn add_keys(edit self, _user_id: Text, resident: Resident) { @home.add(resident.home_id) }
}

pub data Invitation { invited_by: Text }
pub data InvitationIndexes { address: store.Index<Text> }

pub InvitationIndexes is store.Indexes<(Text, Text), Invitation> {
  fn add_keys(edit self, key: (Text, Text), _invitation: Invitation) { @address.add(key.1) }
}

pub data Reminder { due: Moment }
pub data ReminderIndexes { due: store.Due }

pub ReminderIndexes is store.Indexes<Text, Reminder> {
  fn add_keys(edit self, _user_id: Text, reminder: Reminder) { @due.add(reminder.due) }
}

// Gives a member's email address as an invitation has it, if they've shown that it's theirs.
pub fn confirmed_address(accounts: members.Members, user_id: Str) -> Text? {
  member = try accounts.get(user_id)
  if member.unconfirmed { none } else { member.name.lower_ascii() }
}

pub type State {
  pub groups: store.Table<Text, Group> = store.Table(),
  pub homes: store.Table<Text, Home, store.InMemory, HomeIndexes> = store.Table(),

  // By home id, which is also the owner. A home's readings share one row, so that the row's type
  // can keep them in order, and no key gives away their dates or their number.
  pub logbooks: store.Table<Text, Private<Logbook>> = store.Table(),

  // By home id.
  pub projects: store.Table<Text, HomeProjects> = store.Table(),

  // By home id and email address, since the person who is invited may have no account yet.
  pub invitations: store.Table<(Text, Text), Invitation, store.InMemory, InvitationIndexes> =
    store.Table(),

  // These are by user id.
  pub names: store.Table<Text, UserName> = store.Table(),
  pub residents: store.Table<Text, Resident, store.InMemory, ResidentIndexes> = store.Table(),
  pub reminders: store.Table<Text, Reminder, store.InMemory, ReminderIndexes> = store.Table(),
}

pub fn State.lives_in(self, user_id: Str, home_id: Str) -> Bool {
  // The rules and the code both call this, so only this claim would notice a mistake in it.
  claim result == (@residents.row(user_id) is some(resident) and resident.home_id == home_id)

  @residents.get(user_id)?.home_id == home_id
}

// People can remove themselves, or a housemate who came after them. So a lodger can't lock out the
// owner.
pub fn State.may_remove(self, user_id: Str, other_id: Str) -> Bool {
  // The rules and the code both call this, so the claims have to say all that it means.
  claim result
    == (@residents.row(user_id) is some(me)
      and @residents.row(other_id) is some(them)
      and me.home_id == them.home_id
      and (user_id == other_id or me.joined < them.joined))

  // No outsider can, whatever their role.
  claim if result {
    @residents.row(other_id) is some(them) and @lives_in(user_id, them.home_id)
  }

  (some(user), some(other)) = (@residents.get(user_id), @residents.get(other_id)) else return false
  user_id == other_id or (user.home_id == other.home_id and user.joined < other.joined)
}

// Whoever can remove someone is safe from them.
pub proof fn no_two_can_remove_each_other(db: State, one_id: Str, other_id: Str) {
  require one_id != other_id
  claim not (db.may_remove(one_id, other_id) and db.may_remove(other_id, one_id))
}

pub fn State.household(self, home_id: Str) -> List<Resident> {
  claim every it in result { it.home_id == home_id }
  claim every id: Text {
    if @residents.row(id) is some(it) and it.home_id == home_id { result.has(it) }
  }

  @residents.all_with_key(it => it.home, home_id).values()
}

pub fn State.household_size(self, home_id: Str) -> Int {
  claim (result > 0) == any id: Text { @lives_in(id, home_id) }

  @residents.count_by(it => it.home, home_id)
}

// Gives each of a group's homes once, with its id, and no others.
pub fn State.homes_in(self, group_id: Str) -> List<(Text, Home)> {
  claim every it in result { @homes.row(it.0) == it.1 and it.1.group_id == group_id }
  claim every id: Text {
    if @homes.row(id) is some(home) and home.group_id == group_id {
      any it in result { it.0 == id }
    }
  }

  claim every i, one in result {
    every j, other in result { i == j or one.0 != other.0 }
  }

  @homes.all_with_key(it => it.group, group_id).to_list()
}

// A home's readings, for claims. Code gets them from access.stet.
pub spec fn State.logbook_of(self, home_id: Str) -> Logbook {
  stored = @logbooks.row(home_id) else return Logbook {}
  stored.read(private_rows.read_as(stored.owner)) else Logbook {}
}

// A home's projects, for claims. Code gets them from access.stet.
pub spec fn State.projects_of(self, home_id: Str) -> HomeProjects {
  @projects.row(home_id) else HomeProjects {}
}

// A home that's in no group passes too.
pub fn State.fits_its_group(self, home: Home) -> Bool {
  group_id = home.group_id else return true
  @groups.get(group_id) is some(group) and group.details.takes(home.details)
}

pub State is store.Tables

pub const database = saved_state.Database<State>.new()

// Users sign in with an email address that they've shown is theirs. Their session is in a cookie.
pub const store_options: saved_state.Options = saved_state.Options {
  members: members.Options {
    token_transport: :cookie,
    names: :confirmed_emails,
    // This lets one admin remove another who has left.
    top_role: Role.admin.rank(),
  },
}

pub State is saved_state.Stored {
  keeps_members = true
  keeps_jobs = true
  staff_role = Role.organizer.rank()  // The lowest rank for an export that takes `Staff`.

  // This runs after every change. If a rule is broken, nothing is saved. Each `proved require` has
  // the prover show that no route or job can break the rule above it.
  fn rules(before: State, after: State, edit tx: saved_state.Tx) {
    // A new table won't compile until it's listed here, which is the time to give it a rule.
    State {
      groups: _,
      homes: _,
      logbooks: _,
      projects: _,
      invitations: _,
      names: _,
      residents: _,
      reminders: _,
    } = after

    is_organizer = tx.role >= Role.organizer.rank()

    // People's names

    tx.guard_rule(
      "only an organizer can set someone else's name",
      after.names.all_changes(before.names, (id, _, _) => id == tx.user_id or is_organizer),
    )

    // Groups, and the homes that are in them

    groups_by_organizers = tx.keeps_rule(
      "only an organizer makes or changes a group",
      after.groups.all_changes(before.groups, (_, _, _) => is_organizer),
    )
    proved require groups_by_organizers

    placed_by_organizers = tx.keeps_rule(
      "only an organizer puts a home in a group",
      after.homes.all_new_values(
        before.homes,
        home => home.group_id,
        id => id is none or is_organizer,
      ),
    )
    proved require placed_by_organizers

    ungrouped_by_organizers = tx.keeps_rule(
      "only an organizer takes a home out of a group that it fits",
      is_organizer or ungroups_only_misfits(before, after),
    )
    proved require ungrouped_by_organizers

    // A home's details

    details_by_household = tx.keeps_rule(
      "only its household changes a home's details",
      changes_only_own_details(before, after, tx.user_id),
    )
    proved require details_by_household

    no_future_since = tx.keeps_rule(
      "no home is said to be like this since a date that hasn't come",
      dates_no_home_ahead(before, after, tx.now),
    )
    proved require no_future_since

    // Invitations

    entry_by_invitation = tx.keeps_rule(
      "nobody gets into a household uninvited",
      moves_in_only_if_invited(
        before,
        after,
        tx.user_id,
        confirmed_address(tx.members, tx.user_id),
      ),
    )
    proved require entry_by_invitation

    no_disabled_sender = tx.keeps_rule(
      "nobody gets into a household on the invitation of someone who's disabled",
      moves_in_by_no_disabled_sender(before, after, tx.members),
    )
    proved require no_disabled_sender

    invited_by_household = tx.keeps_rule(
      "only its household invites someone to a home",
      invites_only_to_own_home(before, after, tx.user_id),
    )
    proved require invited_by_household

    ended_by_household_or_guest = tx.keeps_rule(
      "only its household or its guest ends an invitation",
      ends_only_own_invitations(
        before,
        after,
        tx.user_id,
        confirmed_address(tx.members, tx.user_id),
      ),
    )
    proved require ended_by_household_or_guest

    // Housemates

    removed_by_earlier_housemate = tx.keeps_rule(
      "only a housemate who came earlier removes someone",
      removes_only_by_right(before, after, tx.user_id),
    )
    proved require removed_by_earlier_housemate

    newcomers_last = tx.keeps_rule(
      "a newcomer counts as coming after their housemates",
      newcomers_come_last(before, after),
    )
    proved require newcomers_last

    // Readings

    readings_by_household = tx.keeps_rule(
      "only its household changes a home's readings",
      changes_only_own_readings(before, after, tx.user_id),
    )
    proved require readings_by_household

    one_reading_lost_at_most = tx.keeps_rule(
      "a home that stays loses at most one reading at a time",
      loses_readings_singly(before, after),
    )
    proved require one_reading_lost_at_most

    tx.guard_rule(
      "no reading is entered for a date that hasn't come",
      enters_none_ahead(before, after, tx.now),
    )

    // Projects

    projects_by_household = tx.keeps_rule(
      "only its household changes a home's projects",
      after.projects.all_changes(before.projects, (id, _, _) => before.lives_in(tx.user_id, id)),
    )
    proved require projects_by_household

    no_future_project = tx.keeps_rule(
      "no project is given a date that hasn't come",
      dates_no_project_ahead(before, after, tx.now),
    )
    proved require no_future_project
  }

  // These also run on all the saved rows, when a new release starts.
  fn invariants(before: State, after: State, edit checks: saved_state.Checks) {
    home_fits_group = checks.keeps_rule("a home fits its group", changed_homes_fit(before, after))
    proved require home_fits_group

    group_takes_homes =
      checks.keeps_rule("a group takes all of its homes", changed_groups_fit(before, after))
    proved require group_takes_homes

    nothing_left_behind =
      checks.keeps_rule("a deleted home leaves nothing behind", deletes_whole_homes(before, after))
    proved require nothing_left_behind

    checks.guard_rule(
      "a home goes when its last resident does",
      leaves_no_home_empty(before, after),
    )
  }
}
