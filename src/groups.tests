import server/scenarios
import ./account { joined, signed_in }
import ./main { play }

pub const gas_townhouses = GroupDetails {
  name: "Gas townhouses",
  home_types: [:townhouse],
  heatings: [:gas],
}

test "only an organizer adds a group, and no two have the same name" with scenarios {
  play(() => {
    organizer = signed_in("admin")
    expect joined("ann").send(Server.groups.add(gas_townhouses)) fails e and e.kind is :forbidden
    _ = organizer.send(Server.groups.add(gas_townhouses))
    expect organizer.send(Server.groups.add(GroupDetails {
      ..gas_townhouses,
      name: "gas TOWNHOUSES",
    })) fails e and e.message == "Another group has that name."
  })
}
