// What the rules in state.stet ask of a change, which is made for the user `user_id`.
part of state

fn changes_only_own_details(before: State, after: State, user_id: Str) -> Bool {
  after.homes.all_changes(before.homes, (id, old_home, new_home) => {
    previous = old_home else return after.lives_in(user_id, id)
    new_home?.details == previous.details or before.lives_in(user_id, id)
  })
}

fn moves_in_only_if_invited(before: State, after: State, user_id: Str) -> Bool {
  after.residents.all_changes(before.residents, (id, _, new_resident) => {
    resident = new_resident else return true
    id == user_id and not before.homes.has(resident.home_id)
  })
}

fn changes_only_own_readings(before: State, after: State, user_id: Str) -> Bool {
  after.logbooks.all_changes(before.logbooks, (home_id, _, new_row) => {
    before.lives_in(user_id, home_id) and (new_row is none or new_row?.owner == home_id)
  })
}

// The server doesn't know the club's time zone, so a date has come once it has begun anywhere.
pub fn has_come(date: time.Date, now: Moment) -> Bool { date <= time.date(now + 14h) }
