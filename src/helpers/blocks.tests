// A scene's groups, what an organizer does with them, and some that come ready filled.
import calls { Seen }
import server/scenarios { TestClient, checkpoint }
import ../../share/housing { GroupDetails, Name }
import ../../share/logbook { Reading }
import ../../share/samples { anns_spring, on_firsts, reading, two_winters }
import ../groups { ListedGroup, Placement }
import ../people
import ../reset
import ./accounts { mailed_code, signed_in }
import ./households { Neighbor, enter, neighbor }

pub const gas_townhouses = GroupDetails {
  name: "Gas townhouses",
  home_types: [:townhouse],
  heatings: [:gas],
}

pub fn placement_of(organizer: TestClient, home_id: Str) -> Placement {
  placements = organizer.send(Server.groups.club()).homes.map(home => home.placement)
  placements.first_where(it => it.id == home_id) else panic("that home isn't listed")
}

pub fn put_in_group(organizer: TestClient, home_id: Str, group_id: Text?) {
  organizer.send(Server.groups.place(Seen.of(placement_of(organizer, home_id)), group_id))
}

// A group, with the organizer who made it.
pub type Block { pub organizer: TestClient, pub group_id: Text }

pub fn new_block(name: Name = "The Row") -> Block {
  organizer = signed_in("admin")
  group_id = organizer.send(Server.groups.add(GroupDetails { ..gas_townhouses, name }))
  Block { organizer, group_id }
}

// Adds a home that has these readings.
pub fn Block.add(self, name: Str, entries: [Reading]) -> Neighbor {
  resident = neighbor(name)
  put_in_group(@organizer, resident.home_id, @group_id)
  enter(resident, entries)
  resident
}

// Fills a group with these homes, and returns Ann.
//
//            December   January   February
//     Ann    310        420       180, in 9 days
//     Bo     200        300       280
//     Cy     250        350       560
//     Di                          100
pub fn cold_january(block: Block) -> Neighbor {
  _ = block.add("bo", on_firsts("2026-12", [7000, 7200, 7500, 7780]))
  _ = block.add("cy", on_firsts("2026-12", [0, 250, 600, 1160]))
  _ = block.add("di", [reading("2027-02-01", 50), reading("2027-03-01", 150)])
  block.add("ann", [
    reading("2026-12-01", 0), reading("2026-12-21", 200), reading("2027-01-21", 510),
    reading("2027-02-10", 910, "Guests"),
  ])
}

// Adds Ann, Bo and Cy.
pub fn three_homes(
  block: Block,
  anns: [Reading] = anns_spring(),
) -> (Neighbor, Neighbor, Neighbor) {
  (
    block.add("ann", anns),
    block.add("bo", on_firsts("2026-03", [0, 620, 1070, 1380])),
    block.add("cy", on_firsts("2026-03", [0, 310, 550, 705])),
  )
}

// Adds Ann, Bo and Cy, who all have these readings.
pub fn three_alike(block: Block, readings: [Reading]) -> (Neighbor, Neighbor, Neighbor) {
  (block.add("ann", readings), block.add("bo", readings), block.add("cy", readings))
}

// Adds Bo, Cy and Di, whose trends are +10%, +20% and +20%, and returns Di.
pub fn add_neighbors(block: Block) -> Neighbor {
  _ = block.add("bo", two_winters([300, 400, 500], [330, 480, 600]))
  _ = block.add("cy", two_winters([200, 200, 200], [210, 230, 260]))
  block.add("di", two_winters([500, 600, 800], [600, 750, 880]))
}

// Makes the calls for which two_worlds finds no arguments.
pub fn run_the_club(organizer: TestClient) {
  id = organizer.send(Server.groups.add(gas_townhouses))
  organizer.send(Server.groups.delete(Seen.of(ListedGroup { id, details: gas_townhouses })))

  organizer.send(Server.people.invite("ed", "ed@example.com", :resident))
  ed = organizer.send(Server.people.list()).first_where(it => it.is_invited) else never
  organizer.send(Server.people.withdraw(ed.id))

  since = checkpoint()
  organizer.send(Server.people.invite("di", "di@example.com", :resident))
  organizer.send(Server.reset.set_password(mailed_code("di", since), "a-password"))
}
