// What's told of a month that fewer than three homes join.
import test_tabs { css }
import server/scenarios
import server/two_worlds
import ../share/logbook { reading }
import ./homes { Neighbor }
import ./main { play }
import ./middles { Block, new_block }
import ./readings { enter }
import ./verdicts { read_monthly }
import ./overview

fn sent_and_shown(block: Block, resident: Neighbor) -> List<Text> {
  [
    resident.client.post_call(Server.overview.get()).body,
    resident.client.post_call(Server.middles.of_my_group()).body,
    block.organizer.post_call(Server.middles.of_group(block.group_id)).body,
    resident.client.open_tab("/").screen(),
    resident.client.open_tab("/months/2025-06").screen(),
    resident.client.open_tab("/months/2026-01").screen(),
    block.organizer.open_tab("/club/{block.group_id}").screen(),
  ]
}

test "in a group of two, nobody can tell which months a neighbor's readings cover"
    with scenarios, test_tabs {
  play(() => {
    block = new_block()
    (ann, bo) = (block.add("ann", read_monthly()), block.add("bo", []))
    before = sent_and_shown(block, ann)
    enter(bo, [reading("2025-01-01", 0), reading("2026-02-01", 4000)])
    expect sent_and_shown(block, ann) == before
  })
}

test "no route tells whether none, one or two homes join a month" with scenarios {
  set_time_limit(10m)
  two_worlds.run(play, worlds => {
    block = new_block()
    (ann, bo) = (block.add("ann", read_monthly()), block.add("bo", []))
    history = [reading("2025-10-01", 0), reading("2026-02-01", 4000)]
    _ = worlds.secretly(
      owner: bo.client,
      outsiders: [ann.client, block.organizer],
      () => bo.client.post_call(Server.readings.add_many(bo.home_id, history)),
    )
  })
}
