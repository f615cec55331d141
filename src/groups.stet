// What an organizer does: make groups of similar homes.
import calls
import unicode
import server/backend { Staff, Tx }
import ../share/housing { GroupDetails }
import ./state { Group, State }

// Returns the new group's id.
export mutation add(_: Staff, edit db: State, edit tx: Tx, details: GroupDetails) -> Text {
  id = tx.new_id()
  check_name_is_free(db, id, details.name)
  db.groups.insert(id, Group { details })
  id
}

fn check_name_is_free(db: State, id: Str, name: Str) {
  for row in db.groups.all() {
    if row.key() != id and unicode.name_key(row.value().details.name) == unicode.name_key(name) {
      fail calls.invalid("Another group has that name.", field: "name")
    }
  }
}
