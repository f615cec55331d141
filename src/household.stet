// The people who share a home, and the invitations that let more of them in.
import calls
import email { Email }
import server/backend { Tx, User }
import server/members { Members }
import ./access
import ./account
import ./state { confirmed_address, database, Invitation, Resident, State }

pub data Housemate { key id: Text, name: Text, is_me: Bool, may_remove: Bool }
pub data People { housemates: List<Housemate>, invited: List<Text> }

// An offer has the sender's address, since anyone can give themselves any name.
pub data Offer { key home_id: Text, home_name: Text, sender_name: Text, sender_address: Text }

const most_invitations = 10

export query people(user: User, db: State) -> People {
  home = access.own_home(db, user)
  rows = db.residents.all_with_key(it => it.home, home.id).to_list()
  housemates = rows.sorted_by(((_, resident)) => resident.joined).map(((id, _)) => Housemate {
    id,
    name: account.name_of(db, id),
    is_me: id == user.id,
    may_remove: db.may_remove(user.id, id),
  })

  People { housemates, invited: db.invitations.all().under(home.id).map(row => row.key().1) }
}

// An invitation is on hold while its sender is disabled. A sender whose account can't be found
// mustn't let anyone in either, so that counts the same.
fn is_on_hold(accounts: Members, invitation: Invitation) -> Bool {
  sender = accounts.get(invitation.invited_by) else return true
  sender.disabled
}

// Which of the household's invited addresses are on hold. `people` can't say, since a query that
// takes `db` can't read the accounts.
export query on_hold(user: User) -> List<Text> {
  held_addresses(user, database.state(), database.members())
}

pub fn held_addresses(user: User, db: State, accounts: Members) -> List<Text> {
  rows = db.invitations.all().under(access.own_home(db, user).id).to_list()
  rows.filter(((_, invitation)) => is_on_hold(accounts, invitation)).map(((key, _)) => key.1)
}

// This does the same whether or not the address has an account, so it can't be used to find
// members.
export mutation invite(user: User, edit db: State, home_id: Text, address: Email) {
  home = access.home_to_change(db, user, home_id)
  key = (home.id, "{address}".lower_ascii())
  if not db.invitations.has(key) and db.invitations.count_under(home.id) >= most_invitations {
    fail calls.invalid("You have {most_invitations} invitations open. Withdraw one first.")
  }

  db.invitations.put(key, Invitation { invited_by: user.id })
}

export mutation withdraw(user: User, edit db: State, home_id: Text, address: Text) {
  home = access.home_to_change(db, user, home_id)
  if not db.invitations.has((home.id, address)) {
    fail calls.invalid("That invitation has already been answered or withdrawn.")
  }

  db.invitations.remove((home.id, address))
}

// The homes that the caller is invited to.
export query offers(user: User) -> List<Offer> {
  (db, accounts) = (database.state(), database.members())
  address = confirmed_address(accounts, user.id) else return []
  rows = db.invitations.all_with_key(it => it.address, address).to_list()
  rows
    .filter(((_, invitation)) => not is_on_hold(accounts, invitation))
    .map(((key, invitation)) => {
      (home_id, sender_id) = (key.0, invitation.invited_by)
      Offer {
        home_id,
        home_name: db.homes.get(home_id)?.details.name else panic("an invitation has a home"),
        sender_name: account.name_of(db, sender_id),
        sender_address: accounts.get(sender_id)?.name else "",
      }
    })
}

export mutation accept(user: User, edit db: State, edit tx: Tx, home_id: Text) {
  access.check_has_no_home(db, user)
  (address, invitation) = invitation_for_caller(db, tx, home_id)
  if is_on_hold(tx.members, invitation) { fail calls.not_found(not_open) }
  db.invitations.remove((home_id, address))
  db.residents.insert(user.id, Resident { home_id, joined: joining_time(db, home_id, tx.now) })
}

// Who came first decides who may remove whom, so that mustn't hang on the clock. It can be set
// back, or give two people the same time.
fn joining_time(db: State, home_id: Str, now: Moment) -> Moment {
  claim every housemate in db.household(home_id) { housemate.joined < result }

  latest = db.household(home_id).map(resident => resident.joined).max() else return now
  if latest + 1ms <= latest { panic("there's no later moment") }
  max(now, latest + 1ms)
}

// One that's on hold can be declined too, since that lets nobody in.
export mutation decline(edit db: State, edit tx: Tx, home_id: Text) {
  (address, _) = invitation_for_caller(db, tx, home_id)
  db.invitations.remove((home_id, address))
}

const not_open = "That invitation is no longer open."

// Gives the caller's address, and this home's invitation to it.
fn invitation_for_caller(db: State, tx: Tx, home_id: Str) -> (Text, Invitation) {
  address = confirmed_address(tx.members, tx.user_id) else fail calls.not_found(not_open)
  invitation = db.invitations.get((home_id, address)) else fail calls.not_found(not_open)
  (address, invitation)
}

// Takes the caller or a housemate out of the household. The readings stay with the home.
export mutation remove(user: User, edit db: State, edit tx: Tx, home_id: Text, person_id: Text) {
  claim db.residents.differs_only_at((old db).residents, person_id)
  claim if succeeds { not db.residents.has(person_id) }

  home = access.home_to_change(db, user, home_id)
  access.check_may_remove(db, user, home, person_id)
  if db.household_size(home.id) == 1 {
    fail calls.invalid("You're the only one left. To leave, delete the home.")
  }

  // An invitation from them or to them would be a way back in.
  address = confirmed_address(tx.members, person_id)
  for (key, invitation) in db.invitations.all().under(home.id).to_list() {
    if invitation.invited_by == person_id or key.1 == address { db.invitations.remove(key) }
  }

  db.residents.remove(person_id)
  db.reminders.remove(person_id)
}
