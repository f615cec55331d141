import server/scenarios
import ./helpers/accounts { joined, signed_in }
import ./helpers/blocks { gas_townhouses, placement_of, put_in_group }
import ./helpers/households { gas_townhouse, neighbor }
import ./homes
import ./main { play }

test "only an organizer adds a group, and no two have the same name" with scenarios {
  play(() => {
    organizer = signed_in("admin")
    expect joined("ann").send(Server.groups.add(gas_townhouses)) fails e and e.kind is :forbidden
    _ = organizer.send(Server.groups.add(gas_townhouses))
    expect organizer.send(Server.groups.add(GroupDetails {
      ..gas_townhouses,
      name: "gas TOWNHOUSES",
    })) fails e and e.message == "Another group has that name."
  })
}

test "a resident can't list the homes, place one, or change a group" with scenarios {
  play(() => {
    (organizer, ann) = (signed_in("admin"), neighbor("ann"))
    id = organizer.send(Server.groups.add(gas_townhouses))
    (home, listed) =
      (placement_of(organizer, ann.home_id), ListedGroup { id, details: gas_townhouses })
    change = Edit.of(gas_townhouses, gas_townhouses)
    expect ann.client.send(Server.groups.club()) fails e and e.kind is :forbidden
    expect ann.client.send(Server.groups.place(Seen.of(home), id)) fails e and e.kind is :forbidden
    expect ann.client.send(Server.groups.update(id, change)) fails e and e.kind is :forbidden
    expect ann.client.send(Server.groups.delete(Seen.of(listed))) fails e and e.kind is :forbidden
  })
}

test "a home that changes its heating leaves its group, and can't be put back" with scenarios {
  play(() => {
    (organizer, ann) = (signed_in("admin"), neighbor("ann"))
    id = organizer.send(Server.groups.add(gas_townhouses))
    as_it_was = placement_of(organizer, ann.home_id)
    put_in_group(organizer, ann.home_id, id)
    ann.describe(gas_townhouse("Elm"))
    expect ann.client.send(Server.homes.mine()).group == gas_townhouses

    ann.describe(HomeDetails { ..gas_townhouse("Elm"), heating: :heat_pump })
    expect ann.client.send(Server.homes.mine()).group is none
    expect organizer.send(Server.groups.place(Seen.of(as_it_was), id)) fails e
      and e.code == "changed_elsewhere"
    expect put_in_group(organizer, ann.home_id, id) fails e
      and e.message == "That group doesn't take this home's type and heating."
  })
}

test "a group isn't narrowed or deleted from under its homes" with scenarios {
  play(() => {
    (organizer, ann) = (signed_in("admin"), neighbor("ann"))
    id = organizer.send(Server.groups.add(gas_townhouses))
    put_in_group(organizer, ann.home_id, id)
    narrowed = Edit.of(gas_townhouses, GroupDetails { ..gas_townhouses, home_types: [:duplex] })
    expect organizer.send(Server.groups.update(id, narrowed)) fails e
      and e.message.starts_with("ann's place would no longer fit.")

    deleting = Server.groups.delete(Seen.of(ListedGroup { id, details: gas_townhouses }))
    expect organizer.send(deleting) fails e and e.message.starts_with("That group has homes in it.")
    put_in_group(organizer, ann.home_id, none)
    organizer.send(deleting)
    expect put_in_group(organizer, ann.home_id, id) fails e
      and e.message == "That group has been deleted."
  })
}
