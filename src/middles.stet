// A group's middle, month by month.
import calls
import server/backend { Staff, User }
import ../share/comparison { GroupMonth }
import ./access
import ./state { State }

// This is empty for someone whose home isn't in a group.
export query of_my_group(user: User, db: State) -> List<GroupMonth> {
  group_id = access.own_home(db, user).row.group_id else return []
  access.group_figures(db, user, group_id).middles
}

export query of_group(staff: Staff, db: State, id: Text) -> List<GroupMonth> {
  if not db.groups.has(id) { fail calls.not_found("That group has been deleted.") }
  access.group_figures(db, User.of_staff(staff), id).middles
}
