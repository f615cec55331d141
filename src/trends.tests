// Which of its neighbors' trends a household is sent.
import server/scenarios
import ../share/logbook { Reading, reading }
import ./groups { put_in_group }
import ./homes { Neighbor, like_this_since }
import ./main { play }
import ./middles { Block, new_block }
import ./projects { add_project, change_project }
import ./readings { mend }
import ./overview

// Readings on the first of October to January, in the winters from 2024 and 2025. Each list has the
// use in October, November and December. The months in between take 3,000 kWh.
pub fn two_winters(earlier: [Int], later: [Int]) -> List<Reading> {
  dates = "2024-10-01 2024-11-01 2024-12-01 2025-01-01 2025-10-01 2025-11-01 2025-12-01 2026-01-01".words()
    .list()
  uses = earlier + [3000] + later
  List.filled_by(dates.size, i => reading(dates[i], uses[..i].sum()))
}

pub fn anns_winters() -> List<Reading> { two_winters([400, 500, 600], [380, 500, 610]) }

// Adds Bo, Cy and Di, whose trends are +10%, +20% and +20%, and returns Di.
pub fn add_neighbors(block: Block) -> Neighbor {
  _ = block.add("bo", two_winters([300, 400, 500], [330, 480, 600]))
  _ = block.add("cy", two_winters([200, 200, 200], [210, 230, 260]))
  block.add("di", two_winters([500, 600, 800], [600, 750, 880]))
}

fn trends_of(resident: Neighbor) -> List<Text> {
  mine = resident.client.send(Server.overview.get()) else panic("they have no home")
  mine.trends.map(it => "{it.month} {it.percent}")
}

const usual_trends: List<Text> = ["2025-10 10", "2025-11 20", "2025-12 20"]

test "a household is sent the trends of its projects' months, each once" with scenarios {
  play(() => {
    block = new_block()
    (ann, di) = (block.add("ann", anns_winters()), add_neighbors(block))
    expect trends_of(ann).is_empty()
    attic = add_project(ann, "Attic", "2025-10-02")
    expect trends_of(ann) == usual_trends[1..]
    _ = add_project(ann, "Freezer", "2025-11-20")
    change_project(ann, attic, "Attic", "2025-10-01")
    expect trends_of(ann) == usual_trends

    // Di's neighbors are Ann, Bo and Cy.
    _ = add_project(di, "Boiler", "2025-10-01")
    expect trends_of(di) == ["2025-10 5", "2025-11 15", "2025-12 20"]
  })
}

test "a home's own readings and date never move its neighbors' trend" with scenarios {
  play(() => {
    block = new_block()
    (ann, _) = (block.add("ann", []), add_neighbors(block))
    _ = add_project(ann, "Attic", "2025-10-01")
    expect trends_of(ann) == usual_trends
    readings.enter(ann, anns_winters())
    mend(ann, anns_winters()[7], reading("2026-01-01", 99_999))
    expect trends_of(ann) == usual_trends
    ann.describe(like_this_since("2025-10-01"))
    expect trends_of(ann) == usual_trends
  })
}

test "a trend takes three other homes that are in the group today" with scenarios {
  play(() => {
    (block, other_block) = (new_block(), new_block("The Lane"))
    (ann, di) = (block.add("ann", anns_winters()), add_neighbors(block))
    _ = add_project(ann, "Attic", "2025-10-01")
    put_in_group(block.organizer, di.home_id, other_block.group_id)
    expect trends_of(ann).is_empty()
    expect ann.client.send(Server.middles.of_my_group()).count(it => it.homes == 3) == 15

    put_in_group(block.organizer, di.home_id, block.group_id)
    expect trends_of(ann) == usual_trends
    put_in_group(block.organizer, ann.home_id, none)
    expect trends_of(ann).is_empty()
  })
}
