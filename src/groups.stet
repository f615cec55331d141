// What an organizer does: make groups of similar homes, and put each home in one.
import calls { Edit, Seen }
import unicode
import server/backend { Staff, Tx }
import ../share/housing { GroupDetails, HomeDetails }
import ./account
import ./state { Group, Home, State }

pub data ListedGroup { key id: Text, details: GroupDetails }

// All that an organizer goes by when they place a home.
pub data Placement { id: Text, details: HomeDetails, group_id: Text? }

pub data ListedHome { placement: Placement, residents: List<Text> }
pub data Club { groups: List<ListedGroup>, homes: List<ListedHome> }

fn Placement.new(id: Str, home: Home) -> Placement {
  Placement { id, details: home.details, group_id: home.group_id }
}

export query club(_: Staff, db: State) -> Club {
  groups = db.groups.all().map(row => ListedGroup { id: row.key(), details: row.value().details })
  homes = db.homes.all().map(row => {
    user_ids = db.residents.all_with_key(it => it.home, row.key()).keys()
    ListedHome {
      placement: Placement(row.key(), row.value()),
      residents: user_ids.map(id => account.name_of(db, id)),
    }
  })

  Club { groups, homes }
}

// Returns the new group's id.
export mutation add(_: Staff, edit db: State, edit tx: Tx, details: GroupDetails) -> Text {
  id = tx.new_id()
  check_name_is_free(db, id, details.name)
  db.groups.insert(id, Group { details })
  id
}

export mutation update(
  _: Staff,
  edit db: State,
  id: Text,
  change: Edit<GroupDetails>,
) -> GroupDetails {
  details = change.over(group(db, id).details)
  check_name_is_free(db, id, details.name)
  if db.homes_in(id).first_where(((_, home)) => not details.takes(home.details))
      is some((_, misfit)) {
    fail calls.invalid("{misfit.details.name} would no longer fit. Move it out of the group first.")
  }

  db.groups.put(id, Group { details })
  details
}

export mutation delete(_: Staff, edit db: State, seen: Seen<ListedGroup>) {
  id = seen.value.id
  seen.check_unchanged(ListedGroup { id, details: group(db, id).details })
  if db.homes.count_by(it => it.group, id) > 0 {
    fail calls.invalid("That group has homes in it. Move them out first.")
  }

  db.groups.remove(id)
}

// Moves a home to a group, or out of its group if `group_id` is none.
export mutation place(_: Staff, edit db: State, seen: Seen<Placement>, group_id: Text?) {
  id = seen.value.id
  home = db.homes.get(id) else fail calls.not_found("That home has left the club.")
  seen.check_unchanged(Placement(id, home))
  if group_id is some(chosen) and not group(db, chosen).details.takes(home.details) {
    fail calls.invalid("That group doesn't take this home's type and heating.")
  }

  db.homes.put(id, Home { ..home, group_id })
}

fn group(db: State, id: Str) -> Group {
  db.groups.get(id) else fail calls.not_found("That group has been deleted.")
}

fn check_name_is_free(db: State, id: Str, name: Str) {
  for row in db.groups.all() {
    if row.key() != id and unicode.name_key(row.value().details.name) == unicode.name_key(name) {
      fail calls.invalid("Another group has that name.", field: "name")
    }
  }
}
