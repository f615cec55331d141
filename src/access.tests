import server/access_test { Customer }
import server/scenarios { TestClient, anonymous }
import server/two_worlds
import ../share/housing
import ../share/samples { on_firsts, reading, replaced }
import ./groups
import ./helpers/accounts { invited, joined, set_disabled, signed_in }
import ./helpers/blocks { gas_townhouses, new_block, put_in_group }
import ./helpers/households {
  Neighbor, add_project, ask_in, change_project, enter, housemate_of, mend, neighbor, user_id_of,
}
import ./homes
import ./household
import ./main { play }
import ./people
import ./readings

// This finds each export by itself, and fails if one lets a user see or change what's another's, or
// use what's only for organizers.
test "each route keeps users apart" with scenarios {
  set_time_limit(5m)
  access_test.run(play, set_up_users, [
    :shared("/_calls/account/join"),
    :shared("/_calls/reset/*"),
  ])
}

// This plays a scene twice, changing only a secret, and fails if any route then sends an outsider
// something different.
test "only an organizer can tell what a member's email address is" with scenarios {
  set_time_limit(5m)
  two_worlds.run(play, worlds => {
    (admin, (bo, _)) = (signed_in("admin"), invited("bo"))
    _ = worlds.secretly_either(
      owner: admin,
      outsiders: [bo, anonymous()],
      () => admin.post_call(Server.people.invite("Ann", "ann@example.com", :resident)),
      () => admin.post_call(Server.people.invite("Ann", "amy@example.com", :resident)),
    )
  })
}

test "no neighbor, organizer or visitor can tell that a meter was read" with scenarios {
  set_time_limit(5m)
  two_worlds.run(play, worlds => {
    (ann, bo, admin) = (neighbor("ann"), neighbor("bo"), signed_in("admin"))
    _ = worlds.secretly(
      owner: ann.client,
      outsiders: [bo.client, admin, anonymous()],
      () => ann.client.post_call(
        Server.readings.add(ann.home_id, reading("2027-02-10", 4711, "Away"))
      ),
    )
  })
}

test "a group's middle doesn't give away the readings behind a month's total" with scenarios {
  set_time_limit(5m)
  two_worlds.run(play, worlds => {
    block = new_block()
    january = on_firsts("2027-01", [0, 300])
    (ann, bo, _) = (block.add("ann", january), block.add("bo", january), block.add("cy", january))
    _ = worlds.secretly_either(
      owner: ann.client,
      outsiders: [bo.client, block.organizer],
      () => ann.client.post_call(
        Server.readings.add(ann.home_id, reading("2027-01-20", 7, "Away"))
      ),
      () => ann.client.post_call(Server.readings.add(ann.home_id, replaced("2027-01-09", 90, 90))),
    )
  })
}

// List what a lower role may use after `except`, so that a route that's added later is refused too.
const only_for_admins = """
  /_calls/people/* except /_calls/people/list /_calls/people/invite /_calls/people/withdraw
  /_calls/people/set_disabled
  """

// This is called for each of two households, on one server.
fn set_up_users(name: Str) -> Customer {
  (owner, signed_out, admin) = (neighbor(name), joined("old-{name}"), signed_in("admin"))
  expect signed_out.post("/_calls/sign_out", "").status() == 204
  ((clerk, _), (leaver, leaver_id)) =
    (invited("clerk-{name}", :organizer), invited("left-{name}", :organizer))
  lodger = housemate_of(owner, "lodger-{name}")
  evicting = owner.client.new_call(Server.household.remove(owner.home_id, user_id_of(lodger)))
  guest = joined("guest-{name}")
  partner = moves_in_with(owner, "partner-{name}")
  ask_in(owner, "guest-{name}")
  disabled = housemate_of(owner, "disabled-{name}")
  ask_in(disabled, "held-{name}")
  set_disabled(user_id_of(disabled), true)

  // It takes three homes for the group to have a middle to keep from the other's people.
  (east, west) = (neighbor("east-{name}"), neighbor("west-{name}"))
  details = housing.GroupDetails { ..gas_townhouses, name: "Near {name}" }
  group_id = admin.send(Server.groups.add(details))
  for home in [owner, east, west] { put_in_group(admin, home.home_id, group_id) }
  enter(owner, [reading("2026-12-10", 20, "{name} was away"), replaced("2027-02-10", 90, 5)])
  mend(owner, replaced("2027-02-10", 90, 5), replaced("2027-02-10", 90, 6))
  attic = add_project(owner, "{name}'s attic", "2026-12-01")
  change_project(owner, attic, "{name}'s loft", "2026-12-01")
  for home in [east, west] { enter(home, on_firsts("2027-01", [0, 300])) }
  Customer {
    people: [owner.client, partner, guest, east.client, west.client],
    staff: [copy admin, copy clerk],
    staff_only: ["/_calls/people/*", "/_calls/groups/*", "/_calls/middles/of_group"],
    refused: [(signed_out, "/_calls/account/my_name"), (clerk, only_for_admins)],
    leavers: [
      (leaver, admin.new_call(Server.people.set_disabled(leaver_id, true))),
      (lodger.client, evicting),
    ],
  }
}

// This takes the long way in, to show the test the calls that it can't work out by itself.
fn moves_in_with(owner: Neighbor, name: Str) -> TestClient {
  mover = neighbor(name)
  mover.client.send(Server.homes.delete(mover.home_id))
  ask_in(owner, name)
  owner.client.send(Server.household.withdraw(owner.home_id, "{name}@example.com"))
  ask_in(owner, name)
  mover.client.send(Server.household.accept(owner.home_id))
  mover.client
}
