// Setting up a home, changing its details, and deleting it.
import calls { Edit }
import server/backend { Tx, User }
import ../share/housing { GroupDetails, HomeDetails }
import ./access
import ./dates { check_has_come }
import ./state { Home, Resident, State }

pub data MyHome { id: Text, details: HomeDetails, group: GroupDetails? }

export query has_one(user: User, db: State) -> Bool { db.residents.has(user.id) }

export query mine(user: User, db: State) -> MyHome {
  home = access.own_home(db, user)
  group = db.groups.get(home.row.group_id else "")?.details
  MyHome { id: home.id, details: home.row.details, group }
}

// Returns the new home's id.
export mutation set_up(user: User, edit db: State, edit tx: Tx, details: HomeDetails) -> Text {
  access.check_has_no_home(db, user)
  if details.since is some(since) { check_has_come(since, tx.now, field: "since") }
  id = tx.new_id()
  db.homes.insert(id, Home { details })
  db.residents.insert(user.id, Resident { home_id: id, joined: tx.now })
  id
}

// A home that no longer fits its group leaves it, and waits for an organizer to find it another.
export mutation update(
  user: User,
  edit db: State,
  edit tx: Tx,
  id: Text,
  change: Edit<HomeDetails>,
) -> HomeDetails {
  home = access.home_to_change(db, user, id)
  details = change.over(home.row.details)
  if details.since is some(since) and since != home.row.details.since {
    check_has_come(since, tx.now, field: "since")
  }

  var changed = Home { ..home.row, details }
  if not db.fits_its_group(changed) { changed.group_id = none }
  db.homes.put(id, changed)
  details
}

// This is how the last person leaves.
export mutation delete(user: User, edit db: State, id: Text) {
  home = access.home_to_change(db, user, id)
  if db.household_size(home.id) > 1 {
    fail calls.invalid("Someone else lives here too, so you can leave the home but not delete it.")
  }

  _ = db.invitations.remove_range(:under(home.id))
  db.logbooks.remove(home.id)
  db.projects.remove(home.id)
  db.residents.remove(user.id)
  db.reminders.remove(user.id)
  db.homes.remove(home.id)
}
