import server/scenarios
import ../share/samples { on_firsts, reading }
import ./helpers/blocks { new_block, put_in_group }
import ./helpers/households { Neighbor, enter, like_this_since }
import ./main { play }

fn homes_and_middles(resident: Neighbor) -> List<(Int, Int)> {
  resident.client.send(Server.middles.of_my_group()).map(month => (Int(month.homes), month.middle))
}

test "a middle appears once a third home of the same group covers the month" with scenarios {
  play(() => {
    (block, other_block) = (new_block(), new_block("The Lane"))
    (ann, _) = (
      block.add("ann", on_firsts("2027-01", [0, 100])),
      block.add("bo", on_firsts("2027-01", [0, 900])),
    )
    cy = block.add("cy", [reading("2027-01-01", 0), reading("2027-01-31", 300)])
    di = other_block.add("di", on_firsts("2027-01", [0, 200]))
    expect homes_and_middles(ann).is_empty()

    enter(cy, [reading("2027-02-02", 320)])
    expect homes_and_middles(ann) == [(3, 310)]
    expect homes_and_middles(di).is_empty()
    expect di.client.send(Server.middles.of_group(block.group_id)) fails e and e.kind is :forbidden

    put_in_group(block.organizer, cy.home_id, none)
    expect homes_and_middles(ann).is_empty() and homes_and_middles(cy).is_empty()
  })
}

test "a home's \"like this since\" date keeps that home out of a month, and no other"
    with scenarios {
  play(() => {
    block = new_block()
    (ann, bo) = (
      block.add("ann", on_firsts("2027-01", [0, 100])),
      block.add("bo", on_firsts("2027-01", [0, 200])),
    )
    _ = block.add("unread", [])
    _ = (
      block.add("cy", on_firsts("2027-01", [0, 400])),
      block.add("di", on_firsts("2027-01", [0, 800])),
    )
    expect homes_and_middles(ann) == [(4, 300)]

    bo.describe(like_this_since("2027-01-02"))
    expect homes_and_middles(ann) == [(3, 400)] and homes_and_middles(bo) == [(3, 400)]
  })
}
