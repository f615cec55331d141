// A group's middle, month by month.
import calls
import time { YearMonth }
import server/backend { Staff, User }
import ../share/comparison { GroupMonth }
import ./access { GroupFigures }
import ./state { State }

// This is empty for someone whose home isn't in a group.
export query of_my_group(user: User, db: State) -> List<GroupMonth> {
  with_trends(user, db, []).middles
}

// Gives the same, and the neighbors' trend for each of these months that has one.
pub fn with_trends(user: User, db: State, months: [YearMonth]) -> GroupFigures {
  group_id = access.own_home(db, user).row.group_id else return GroupFigures {}
  access.group_months(db, user, group_id, trend_months: months)
}

export query of_group(staff: Staff, db: State, id: Text) -> List<GroupMonth> {
  if not db.groups.has(id) { fail calls.not_found("That group has been deleted.") }
  access.group_months(db, User.of_staff(staff), id).middles
}
