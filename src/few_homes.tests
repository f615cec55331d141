// What's told of a month that fewer than three homes join.
import test_tabs { css }
import server/scenarios
import server/two_worlds
import ../share/samples { read_monthly, reading, replaced }
import ./helpers/blocks { Block, new_block, run_the_club }
import ./helpers/households { Neighbor, enter }
import ./helpers/screens { table_rows }
import ./main { play }
import ./middles
import ./overview
import ./readings

fn sent_and_shown(block: Block, resident: Neighbor) -> List<Text> {
  [
    resident.client.post_call(Server.overview.get()).body,
    resident.client.post_call(Server.middles.of_my_group()).body,
    block.organizer.post_call(Server.middles.of_group(block.group_id)).body,
    resident.client.open_tab("/").screen(),
    resident.client.open_tab("/months/2025-06").screen(),
    resident.client.open_tab("/months/2026-01").screen(),
    block.organizer.open_tab("/club/{block.group_id}").screen(),
  ]
}

test "in a group of two, nobody can tell which months a neighbor's readings cover"
    with scenarios, test_tabs {
  play(() => {
    block = new_block()
    (ann, bo) = (block.add("ann", read_monthly()), block.add("bo", []))
    before = sent_and_shown(block, ann)
    enter(bo, [reading("2025-01-01", 0), reading("2026-02-01", 4000)])
    expect sent_and_shown(block, ann) == before

    tab = ann.client.open_tab("/")
    expect table_rows(tab) == [
      "February 2026 | – | – | Fewer than three homes | – | 28 days not covered",
      "January 2026 | 434 kWh | – | Fewer than three homes | – | Too few homes",
      "December 2025 | 310 kWh | – | Fewer than three homes | – | Too few homes",
    ]
    expect tab.texts(css(".stats dd")) == ["434 kWh", "14.0 a day", "–", "Fewer than three homes"]
    expect block.organizer.open_tab("/club/{block.group_id}")
      .is_visible("Fewer than three homes cover any one month.")
  })
}

test "an organizer is shown the same gap in the line, whether it has none, one or two homes"
    with scenarios, test_tabs {
  play(() => {
    (block, covering) = (new_block(), each(0, 1, 2))
    for i, name in ["ann", "bo", "cy"] {
      unseen = replaced("2026-02-01", none, 1744)
      _ = block.add(
        name,
        read_monthly()[..2] + [
          if i < covering { reading("2026-02-01", 1744) } else { unseen },
          reading("2026-03-01", 2000),
        ],
      )
    }

    tab = block.organizer.open_tab("/club/{block.group_id}")
    expect table_rows(tab) == [
      "February 2026 | 3 of 3 | 256 kWh | –",
      "January 2026 | Fewer than three homes | – | –",
      "December 2025 | 3 of 3 | 310 kWh | –",
    ]
    expect tab.is_visible("January 2026: fewer than three homes")
  })
}

test "no route tells whether none, one or two homes join a month" with scenarios {
  set_time_limit(10m)
  two_worlds.run(play, worlds => {
    block = new_block()
    (ann, bo) = (block.add("ann", read_monthly()), block.add("bo", []))
    history = [reading("2025-10-01", 0), reading("2026-02-01", 4000)]
    _ = worlds.secretly(
      owner: bo.client,
      outsiders: [ann.client, block.organizer],
      () => bo.client.post_call(Server.readings.add_many(bo.home_id, history)),
    )
    run_the_club(block.organizer)
  })
}
