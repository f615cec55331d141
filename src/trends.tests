// Which of its neighbors' trends a household is sent.
import server/scenarios
import ../share/samples { anns_winters, reading }
import ./helpers/blocks { add_neighbors, new_block, put_in_group }
import ./helpers/households { Neighbor, add_project, change_project, enter, like_this_since, mend }
import ./main { play }
import ./middles
import ./overview

fn trends_of(resident: Neighbor) -> List<Text> {
  mine = resident.client.send(Server.overview.get()) else panic("they have no home")
  mine.trends.map(it => "{it.month} {it.percent}")
}

const trends_sent: List<Text> = ["2025-10 10", "2025-11 20", "2025-12 20"]

test "a household is sent the trends of its projects' months, each once" with scenarios {
  play(() => {
    block = new_block()
    (ann, di) = (block.add("ann", anns_winters()), add_neighbors(block))
    expect trends_of(ann).is_empty()
    attic = add_project(ann, "Attic", "2025-10-02")
    expect trends_of(ann) == trends_sent[1..]
    _ = add_project(ann, "Freezer", "2025-11-20")
    change_project(ann, attic, "Attic", "2025-10-01")
    expect trends_of(ann) == trends_sent

    // Di's neighbors are Ann, Bo and Cy.
    _ = add_project(di, "Boiler", "2025-10-01")
    expect trends_of(di) == ["2025-10 5", "2025-11 15", "2025-12 20"]
  })
}

test "a home's own readings and date never move its neighbors' trend" with scenarios {
  play(() => {
    block = new_block()
    (ann, _) = (block.add("ann", []), add_neighbors(block))
    _ = add_project(ann, "Attic", "2025-10-01")
    expect trends_of(ann) == trends_sent
    enter(ann, anns_winters())
    mend(ann, anns_winters()[7], reading("2026-01-01", 99_999))
    expect trends_of(ann) == trends_sent
    ann.describe(like_this_since("2025-10-01"))
    expect trends_of(ann) == trends_sent
  })
}

test "a trend takes three other homes that are in the group today" with scenarios {
  play(() => {
    (block, other_block) = (new_block(), new_block("The Lane"))
    (ann, di) = (block.add("ann", anns_winters()), add_neighbors(block))
    _ = add_project(ann, "Attic", "2025-10-01")
    put_in_group(block.organizer, di.home_id, other_block.group_id)
    expect trends_of(ann).is_empty()
    expect ann.client.send(Server.middles.of_my_group()).count(it => it.homes == 3) == 15

    put_in_group(block.organizer, di.home_id, block.group_id)
    expect trends_of(ann) == trends_sent
    put_in_group(block.organizer, ann.home_id, none)
    expect trends_of(ann).is_empty()
  })
}
