// These tests break each rule on purpose. The mutations never do, so nothing else would notice if a
// rule were weakened or removed.

import server/scenarios
import ../share/project { ProjectDetails }
import ../share/samples { day, reading }

fn townhouses(heating: housing.Heating) -> Group {
  Group {
    details: GroupDetails { name: "Townhouses", home_types: [:townhouse], heatings: [heating] },
  }
}

fn townhouse(name: housing.Name) -> Home {
  Home { details: HomeDetails { name, home_type: :townhouse, heating: :gas } }
}

fn move_in(edit db: State, user_id: Str, home_id: Str) {
  db.residents.put(user_id, Resident { home_id, joined: Moment.epoch() })
}

fn read_meter(edit db: State, date: Str, owner: Str = "elm") {
  db.logbooks.put("elm", Private(owner, Logbook { readings: [reading(date, 100)] }))
}

fn insulate(edit db: State, date: Str, name: housing.Name = "Attic", id: Int = 1) {
  project = Project { id, details: ProjectDetails { name, date: day(date) } }
  db.projects.put("elm", HomeProjects { list: [project], last_id: id })
}

// Ann lives on Elm Street, which has no group yet. Cy and a lodger live on Ash Street, which is in
// one.
fn sample_state() -> State {
  var sample = State {}
  sample.groups.insert("gas", townhouses(:gas))
  sample.homes.insert("elm", townhouse("Elm"))
  move_in(edit sample, "ann", "elm")
  read_meter(edit sample, "2027-01-01")
  insulate(edit sample, "2027-01-01")
  sample.homes.insert("ash", Home { ..townhouse("Ash"), group_id: "gas" })
  move_in(edit sample, "cy", "ash")
  sample.residents.put("lodger", Resident { home_id: "ash", joined: Moment.epoch() + 1h })
  history = Logbook { readings: [reading("2026-12-01", 0), reading("2026-12-20", 200)] }
  sample.logbooks.put("ash", Private("ash", history))
  sample.invitations.put(("elm", "di@example.com"), Invitation { invited_by: "ann" })
  sample
}

fn is_allowed(user_id: Str, make_edit: fn(edit State), today: Str = "2027-03-01") -> Bool {
  before = sample_state()
  role = if user_id == "organizer" { Role.organizer } else { Role.resident }
  var after = copy before
  var tx = saved_state.fake_tx(user_id, day(today).start_of_day(), role.rank())
  make_edit(edit after)
  saved_state.run_rules(before, after, edit tx)
  tx.broken_rule is none
}

test "only an organizer can set someone else's name" {
  expect is_allowed(each("ann", "organizer"), db => db.names.put("ann", "Ann"))
  expect not is_allowed("bo", db => db.names.put("ann", "Ann"))
}

test "only an organizer makes or changes a group" {
  expect is_allowed("organizer", db => db.groups.put("new", townhouses(:gas)))
  expect not is_allowed("ann", db => db.groups.put("new", townhouses(:gas)))
  expect not is_allowed("ann", db => db.groups.put("gas", townhouses(:wood)))
}

test "only its household changes a home's details" {
  expect is_allowed("ann", db => db.homes.put("elm", townhouse("Oak")))
  expect not is_allowed(each("bo", "organizer"), db => db.homes.put("elm", townhouse("Oak")))
  expect not is_allowed("bo", db => db.homes.put("oak", townhouse("Oak")))
}

test "nobody gets into a household uninvited" {
  expect is_allowed("bo", db => {
    db.homes.put("oak", townhouse("Oak"))
    move_in(edit db, "bo", "oak")
  })

  expect not is_allowed(each("ann", "bo", "organizer"), db => move_in(edit db, "bo", "elm"))
  expect not is_allowed("organizer", db => move_in(edit db, "organizer", "elm"))
}

test "only its household changes a home's readings" {
  expect is_allowed("ann", db => read_meter(edit db, "2027-02-01"))
  expect not is_allowed("ann", db => read_meter(edit db, "2027-02-01", owner: "oak"))
  outsider = each("bo", "organizer")
  expect not is_allowed(outsider, db => read_meter(edit db, "2027-02-01"))
  expect not is_allowed(outsider, db => db.logbooks.remove("elm"))
}

test "a home that stays loses at most one reading at a time" {
  one_left = Logbook { readings: [reading("2026-12-01", 0)] }
  expect is_allowed("cy", db => db.logbooks.put("ash", Private("ash", one_left)))
  expect not is_allowed("cy", db => db.logbooks.put("ash", Private("ash", Logbook {})))
  expect not is_allowed("lodger", db => {
    db.residents.remove("lodger")
    db.logbooks.remove("ash")
  })
}

test "no reading is for a date that hasn't come" {
  expect is_allowed("ann", db => read_meter(edit db, "2027-03-01"))
  expect not is_allowed("ann", db => read_meter(edit db, each("2027-03-02", "9999-12-31")))
}

test "a reading that's ahead of the clock can stay, but doesn't let in another" {
  (date, has_begun) = each(("2026-12-30", true), ("2026-12-31", false))
  book = Logbook { readings: [reading(date, 90), reading("2027-01-01", 100)] }
  is_saved =
    is_allowed("ann", db => db.logbooks.put("elm", Private("elm", book)), today: "2026-12-30")
  expect is_saved == has_begun
}

test "no home is said to be like this since a date that hasn't come" {
  (date, has_begun) = each(("2027-03-01", true), ("2027-03-02", false), ("2062-01-01", false))
  home = Home { details: HomeDetails { ..townhouse("Elm").details, since: day(date) } }
  expect is_allowed("ann", db => db.homes.put("elm", home)) == has_begun
  expect has_begun == is_allowed("bo", db => {
    db.homes.put("oak", home)
    move_in(edit db, "bo", "oak")
  })
}

test "only its household changes a home's projects" {
  caller = each("ann", "cy", "bo", "organizer")
  expect is_allowed(caller, db => insulate(edit db, "2027-02-01")) == (caller == "ann")
  expect is_allowed(caller, db => db.projects.remove("elm")) == (caller == "ann")
}

test "no project is given a date that hasn't come, though it can keep one" {
  expect is_allowed("ann", db => insulate(edit db, "2027-03-01"))
  expect not is_allowed("ann", db => insulate(edit db, "2027-03-02"))
  expect is_allowed("ann", db => insulate(edit db, "2027-01-01", name: "Loft"), today: "2026-12-30")
  expect not is_allowed("ann", db => insulate(edit db, "2027-01-01", id: 2), today: "2026-12-30")
}

// The rule and the code both call `has_come`, so they'd agree on a mistake in it.
test "a date comes at 10:00 UTC on the day before, when it begins in Kiribati" {
  (date, midnight_there) = (day("2027-03-02"), day("2027-03-01").start_of_day() + 10h)
  expect has_come(date, midnight_there) and not has_come(date, midnight_there - 1ms)
}

test "only an organizer puts a home in a group" {
  placed = Home { ..townhouse("Elm"), group_id: "gas" }
  expect is_allowed("organizer", db => db.homes.put("elm", placed))
  expect not is_allowed("ann", db => db.homes.put("elm", placed))
}

test "only an organizer takes a home out of a group that it fits" {
  expect is_allowed("organizer", db => db.homes.put("ash", townhouse("Ash")))
  expect not is_allowed(each("ann", "cy"), db => db.homes.put("ash", townhouse("Ash")))

  refitted = Home { details: HomeDetails { ..townhouse("Ash").details, heating: :wood } }
  expect is_allowed("cy", db => db.homes.put("ash", refitted))
}

test "a home is only ever in a group that takes it" {
  expect not is_allowed("cy", db => {
    _ = db.homes.update("ash", home => { home.details.heating = :wood })
  })

  expect not is_allowed("cy", db => {
    _ = db.homes.update("ash", home => { home.details.home_type = :duplex })
  })

  expect not is_allowed("organizer", db => db.groups.put("gas", townhouses(:wood)))
  expect not is_allowed("organizer", db => db.groups.remove("gas"))
}

test "only its household invites someone to a home" {
  inviter = each("ann", "cy", "organizer")
  invitation = Invitation { invited_by: inviter }
  expect is_allowed(inviter, db => db.invitations.put(("elm", "bo@example.com"), invitation))
    == (inviter == "ann")
}

test "no outsider ends an invitation that's for someone else" {
  caller = each("ann", "cy", "organizer")
  expect is_allowed(caller, db => db.invitations.remove(("elm", "di@example.com")))
    == (caller == "ann")
}

test "only a housemate who came earlier removes someone" {
  expect is_allowed(each("cy", "lodger"), db => db.residents.remove("lodger"))
  expect not is_allowed(each("ann", "organizer"), db => db.residents.remove("lodger"))
  expect not is_allowed("lodger", db => db.residents.remove("cy"))
}

test "of two housemates who were saved with the same time, neither removes the other" {
  var db = sample_state()
  move_in(edit db, "twin", "elm")
  expect not db.may_remove("twin", "ann") and not db.may_remove("ann", "twin")
}

test "a home, its readings, its projects, its invitations and its last resident go together" {
  forgotten = each("nothing", "home", "readings", "projects", "invitation", "resident")
  is_saved = is_allowed("ann", db => {
    if forgotten != "home" { db.homes.remove("elm") }
    if forgotten != "readings" { db.logbooks.remove("elm") }
    if forgotten != "projects" { db.projects.remove("elm") }
    if forgotten != "invitation" { db.invitations.remove(("elm", "di@example.com")) }
    if forgotten != "resident" { db.residents.remove("ann") }
  })

  expect is_saved == (forgotten == "nothing")
}

// An account with no password would count as confirmed, since it's waiting on a mailed link.
fn hashed_password() -> members.PasswordHash {
  with saved_state.Store = database.open(store_options) {
    members.hash_password("a-password", database)
  }
}

// Bo moves in with Ann while one invitation is open. Returns the name of the rule that this breaks.
fn rule_broken_by_bo(
  invited_to: Str = "elm",
  address: Str = "bo@example.com",
  after_ann: Duration = 1ms,
  is_confirmed: Bool = true,
  is_ann_disabled: Bool = false,
) -> Text? {
  now = day("2027-03-01").start_of_day()
  var signing_up = saved_state.fake_tx("", now)
  bo = members.add_account(edit signing_up, "Bo@example.com", hashed_password(), database)
  if is_confirmed {
    members.confirm_address(
      edit signing_up,
      bo.id,
      "Bo@example.com",
      members.allowed_by_app(),
      database,
    )
  }

  ann = members.add_account(edit signing_up, "ann@example.com", hashed_password(), database)
  if is_ann_disabled {
    members.disable(edit signing_up, ann.id, members.allowed_by_app(), database)
  }

  var tx = saved_state.fake_tx(bo.id, now), before = sample_state()
  tx.members = signing_up.members
  before.invitations.put((invited_to, address), Invitation { invited_by: ann.id })
  var after = copy before
  after.residents.put(bo.id, Resident { home_id: "elm", joined: Moment.epoch() + after_ann })
  saved_state.run_rules(before, after, edit tx)
  tx.broken_rule.map(rule => "{rule.text()}")
}

test "a newcomer counts as coming after their housemates" with scenarios {
  expect rule_broken_by_bo() is none
  expect rule_broken_by_bo(after_ann: each(0s, -1h))
    == "a newcomer counts as coming after their housemates"
}

test "an invitation only lets in someone who has confirmed its address, and only to its home"
    with scenarios {
  uninvited = "nobody gets into a household uninvited"
  expect rule_broken_by_bo(address: "rob@example.com") == uninvited
  expect rule_broken_by_bo(is_confirmed: false) == uninvited
  expect rule_broken_by_bo(invited_to: "ash") == uninvited
}

test "nobody gets into a household on the invitation of someone who's disabled" with scenarios {
  expect rule_broken_by_bo(is_ann_disabled: true)
    == "nobody gets into a household on the invitation of someone who's disabled"
}
