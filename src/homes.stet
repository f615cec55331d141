// Setting up a home, and changing its details.
import calls { Edit }
import server/backend { Tx, User }
import ../share/housing { HomeDetails }
import ./access
import ./state { Home, Resident, State }

pub data MyHome { id: Text, details: HomeDetails }

export query has_one(user: User, db: State) -> Bool { db.residents.has(user.id) }

export query mine(user: User, db: State) -> MyHome {
  home = access.own_home(db, user)
  MyHome { id: home.id, details: home.row.details }
}

// Returns the new home's id.
export mutation set_up(user: User, edit db: State, edit tx: Tx, details: HomeDetails) -> Text {
  access.check_has_no_home(db, user)
  id = tx.new_id()
  db.homes.insert(id, Home { details })
  db.residents.insert(user.id, Resident { home_id: id, joined: tx.now })
  id
}

export mutation update(
  user: User,
  edit db: State,
  id: Text,
  change: Edit<HomeDetails>,
) -> HomeDetails {
  home = access.home_to_change(db, user, id)
  details = change.over(home.row.details)
  db.homes.put(id, Home { details })
  details
}
