// What the rules in state.stet ask of a change, which is made for the user `user_id`.
part of state

fn ungroups_only_misfits(before: State, after: State) -> Bool {
  after.homes.all_changes(before.homes, (_, old_home, new_home) => {
    (some(previous), some(home)) = (old_home, new_home) else return true
    home.group_id == previous.group_id
      or not before.fits_its_group(Home { ..home, group_id: previous.group_id })
  })
}

fn changes_only_own_details(before: State, after: State, user_id: Str) -> Bool {
  after.homes.all_changes(before.homes, (id, old_home, new_home) => {
    previous = old_home else return after.lives_in(user_id, id)
    new_home?.details == previous.details or before.lives_in(user_id, id)
  })
}

fn dates_no_home_ahead(before: State, after: State, now: Moment) -> Bool {
  after.homes.all_changes(before.homes, (_, old_home, new_home) => {
    since = new_home?.details.since else return true
    has_come(since, now) or old_home?.details.since == since
  })
}

fn moves_in_only_if_invited(before: State, after: State, user_id: Str, address: Text?) -> Bool {
  after.residents.all_changes(before.residents, (id, _, new_resident) => {
    resident = new_resident else return true
    is_invited = address is some(it) and before.invitations.has((resident.home_id, it))
    id == user_id and (is_invited or not before.homes.has(resident.home_id))
  })
}

fn moves_in_by_no_disabled_sender(before: State, after: State, accounts: members.Members) -> Bool {
  after.residents.all_changes(before.residents, (id, _, new_resident) => {
    resident = new_resident else return true
    if not before.homes.has(resident.home_id) { return true }
    address = confirmed_address(accounts, id) else return false
    invitation = before.invitations.get((resident.home_id, address)) else return false
    accounts.get(invitation.invited_by) is some(sender) and not sender.disabled
  })
}

fn invites_only_to_own_home(before: State, after: State, user_id: Str) -> Bool {
  after.invitations.all_changes(before.invitations, (key, _, new_invitation) => {
    invitation = new_invitation else return true
    invitation.invited_by == user_id and before.lives_in(user_id, key.0)
  })
}

fn ends_only_own_invitations(before: State, after: State, user_id: Str, address: Text?) -> Bool {
  after.invitations.all_changes(before.invitations, (key, old_invitation, _) => {
    old_invitation is none or before.lives_in(user_id, key.0) or address == key.1
  })
}

fn removes_only_by_right(before: State, after: State, user_id: Str) -> Bool {
  after.residents.all_changes(before.residents, (id, old_resident, _) => {
    old_resident is none or before.may_remove(user_id, id)
  })
}

fn newcomers_come_last(before: State, after: State) -> Bool {
  after.residents.all_changes(before.residents, (_, _, new_resident) => {
    newcomer = new_resident else return true
    not before.homes.has(newcomer.home_id)
      or before.household(newcomer.home_id).all(housemate => housemate.joined < newcomer.joined)
  })
}

fn changes_only_own_readings(before: State, after: State, user_id: Str) -> Bool {
  after.logbooks.all_changes(before.logbooks, (home_id, _, new_row) => {
    before.lives_in(user_id, home_id) and (new_row is none or new_row?.owner == home_id)
  })
}

fn loses_readings_singly(before: State, after: State) -> Bool {
  after.logbooks.all_changes(before.logbooks, (home_id, old_row, new_row) => {
    not after.homes.has(home_id) or readings_in(new_row).size >= readings_in(old_row).size - 1
  })
}

fn enters_none_ahead(before: State, after: State, now: Moment) -> Bool {
  after.logbooks.all_changes(before.logbooks, (_, old_row, new_row) => {
    ahead = readings_in(new_row).filter(reading => not has_come(reading.date, now))
    if ahead.is_empty() { return true }
    saved = readings_in(old_row)
    ahead.all(reading => saved.has(reading))
  })
}

fn readings_in(row: Private<Logbook>?) -> List<logbook.Reading> {
  stored = row else return []
  stored.read(private_rows.read_as(stored.owner))?.readings else panic("its owner can read a row")
}

fn dates_no_project_ahead(before: State, after: State, now: Moment) -> Bool {
  after.projects.all_changes(before.projects, (_, old_row, new_row) => {
    (previous, row) = (old_row else HomeProjects {}, new_row else HomeProjects {})
    row.list.all(project => {
      has_come(project.details.date, now)
        or previous.list.any(it => it.id == project.id and it.details.date == project.details.date)
    })
  })
}

// The server doesn't know the club's time zone, so a date has come once it has begun anywhere.
pub fn has_come(date: time.Date, now: Moment) -> Bool { date <= time.date(now + 14h) }

fn changed_homes_fit(before: State, after: State) -> Bool {
  after.homes.all_changes(before.homes, (_, _, new_home) => {
    home = new_home else return true
    group_id = home.group_id else return true
    after.groups.get(group_id) is some(group) and group.details.takes(home.details)
  })
}

fn changed_groups_fit(before: State, after: State) -> Bool {
  after.groups.all_changes(before.groups, (id, old_group, new_group) => {
    if old_group is none { return true }
    group = new_group else return after.homes.count_by(it => it.group, id) == 0
    after.homes_in(id).all(((_, home)) => group.details.takes(home.details))
  })
}

fn deletes_whole_homes(before: State, after: State) -> Bool {
  after.homes.all_changes(before.homes, (id, _, new_home) => {
    new_home is not none
      or (not after.logbooks.has(id)
        and not after.projects.has(id)
        and after.invitations.count_under(id) == 0
        and after.household_size(id) == 0)
  })
}

fn leaves_no_home_empty(before: State, after: State) -> Bool {
  after.residents.all_old_rows(before.residents, resident => {
    not after.homes.has(resident.home_id) or after.household_size(resident.home_id) > 0
  })
}
