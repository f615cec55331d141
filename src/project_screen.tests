// A project's months and result, as its household sees them.
import test_tabs { BrowserTab, css }
import server/scenarios
import ../share/logbook { Reading }
import ../share/samples { anns_winters, extreme, reading, two_winters }
import ./helpers/blocks { Block, add_neighbors, new_block, put_in_group }
import ./helpers/households {
  Neighbor, add_project, change_project, delete_project, enter, like_this_since, mend,
}
import ./helpers/screens { dots, results, saved_270, table_rows }
import ./main { play }
import ./middles
import ./overview
import ./readings

// Ann has these readings, and insulated her attic on October 1, 2025.
fn ann_in(block: Block, readings: [Reading] = anns_winters()) -> Neighbor {
  ann = block.add("ann", readings)
  _ = add_project(ann, "Attic insulation", "2025-10-01")
  ann
}

fn open_project(resident: Neighbor) -> BrowserTab {
  tab = resident.client.open_tab("/projects")
  tab.click("Month by month for Attic insulation")
  tab
}

fn column_of(tab: BrowserTab, position: Int) -> List<Text> {
  tab.texts(css("tbody tr > :nth-child({position})"))
}

fn trends(tab: BrowserTab) -> List<Text> { column_of(tab, 3)[..3].list() }
fn expected(tab: BrowserTab) -> List<Text> { column_of(tab, 4).filter(it => it != "–") }

const trends_shown: List<Text> = ["+10%", "+20%", "+20%"]

test "a project lists its months that have ended, and draws expected against used"
    with scenarios, test_tabs {
  play(() => {
    block = new_block()
    _ = add_neighbors(block)
    tab = open_project(ann_in(block))
    expect results(tab) == saved_270
    rows = table_rows(tab)
    expect rows[..4] == [
      "October 2025 | 400 kWh | +10% | 440 kWh | 380 kWh | Counts",
      "November 2025 | 500 kWh | +20% | 600 kWh | 500 kWh | Counts",
      "December 2025 | 600 kWh | +20% | 720 kWh | 610 kWh | Counts",
      "January 2026 | 340 kWh | – | – | – | Your readings don't cover it",
    ]
    expect rows.size == 12 and rows[11].starts_with("September 2026")
    expect rows[3..].all(row => row.ends_with("Your readings don't cover it"))

    expect tab.texts(css(".key")) == ["Used", "Expected"]
    expect tab.texts(css(".plot text")) == ["0", "200", "400", "600", "800"]
    expect dots(tab, "own") == ["17 53", "50 38", "83 24"]
    expect dots(tab, "middle") == ["17 45", "50 25", "83 10"]
    expect tab.is_visible("November 2025: used 500 kWh, expected 600 kWh")
  })
}

test "a corrected reading moves the result, and not the trends" with scenarios, test_tabs {
  play(() => {
    block = new_block()
    _ = add_neighbors(block)
    (ann, last) = (ann_in(block), anns_winters()[7])
    (december, headline, told, used) = each(
      (792, "No clear difference", "within 5% of what was expected", "1,672"),
      (791, "Saved", "89 kWh less than expected, or 5%", "1,671"),
      (1000, "Used more", "120 kWh more than expected, or 7%", "1,880"),
    )
    mend(ann, last, reading("2026-01-01", last.number - 610 + december))
    tab = open_project(ann)
    expect results(tab) == [headline, "Over 3 months, you used {told}.", "1,760 kWh", "{used} kWh"]
    expect trends(tab) == trends_shown
  })
}

test "a project's date decides which months count" with scenarios, test_tabs {
  play(() => {
    block = new_block()
    (ann, _) = (block.add("ann", anns_winters()), add_neighbors(block))
    too_early: List<Text> = ["Too early to tell", "It takes 3 months that count, and this has 2."]
    (date, shown, result) = each(
      ("2025-10-02", "600 kWh, 720 kWh", too_early),
      ("2024-12-31", "440 kWh, 600 kWh", too_early),
      ("2025-01-01", "440 kWh, 600 kWh, 720 kWh", saved_270),
    )
    _ = add_project(ann, "Attic insulation", date)
    tab = open_project(ann)
    expect expected(tab).join(", ") == shown and results(tab) == result
  })
}

test "a neighbor's \"like this since\" date keeps its months out, and the home's own doesn't"
    with scenarios, test_tabs {
  play(() => {
    block = new_block()
    _ = add_neighbors(block)
    (ann, ed) = (ann_in(block), block.add("ed", two_winters([100, 100, 100], [115, 121, 125])))
    tab = open_project(ann)
    expect trends(tab) == ["+13%", "+21%", "+23%"]
    expect expected(tab) == ["452 kWh", "605 kWh", "738 kWh"]
    expect results(tab)[1] == "Over 3 months, you used 305 kWh less than expected, or 17%."

    ed.describe(like_this_since("2024-11-01"))
    tab.reload()
    expect trends(tab) == ["+10%", "+21%", "+23%"]
    expect results(tab)[1] == "Over 3 months, you used 293 kWh less than expected, or 16%."

    before = tab.screen()
    ann.describe(like_this_since("2025-10-01"))
    tab.reload()
    expect tab.screen() == before
  })
}

test "readings 100 days apart are close enough, and 101 aren't" with scenarios, test_tabs {
  play(() => {
    block = new_block()
    _ = add_neighbors(block)
    (first, new_year) = (reading("2024-09-23", 0), reading("2025-01-01", 1600))
    ann = ann_in(block, readings: [first, new_year] + anns_winters()[4..])
    tab = open_project(ann)
    expect column_of(tab, 2)[..3] == ["496 kWh", "480 kWh", "496 kWh"]
    expect expected(tab) == ["546 kWh", "576 kWh", "595 kWh"]
    expect results(tab)[1] == "Over 3 months, you used 227 kWh less than expected, or 13%."

    mend(ann, first, reading("2024-09-22", 0))
    tab.reload()
    expect results(tab) == ["Too early to tell", "It takes 3 months that count, and this has 0."]
    expect column_of(tab, 6)[..3].all(it => it == "Your readings are too far apart (over 100 days)")
    expect expected(tab).is_empty() and tab.count(css(".plot")) == 0
  })
}

test "a project looks the same with two neighbors, with none, and with no group"
    with scenarios, test_tabs {
  play(() => {
    block = new_block()
    (ann, di) = (ann_in(block), block.add("di", two_winters([500, 600, 800], [600, 750, 880])))
    (bo, cy) = (block.add("bo", []), block.add("cy", []))
    put_in_group(block.organizer, di.home_id, none)
    tab = open_project(ann)
    expect results(tab) == ["Too early to tell", "It takes 3 months that count, and this has 0."]
    expect table_rows(tab)[0]
      == "October 2025 | 400 kWh | – | – | 380 kWh | Fewer than three neighbors"
    expect column_of(tab, 6)[..3].all(it => it == "Fewer than three neighbors")
    with_none = tab.screen()

    enter(bo, two_winters([300, 400, 500], [330, 480, 600]))
    enter(cy, two_winters([200, 200, 200], [210, 230, 260]))
    expect ann.client.send(Server.middles.of_my_group()).count(it => it.homes == 3) == 15
    tab.reload()
    expect tab.screen() == with_none

    put_in_group(block.organizer, ann.home_id, none)
    tab.reload()
    expect tab.screen() == with_none
  })
}

test "a month says when the year before is missing, or had no use" with scenarios, test_tabs {
  play(() => {
    block = new_block()
    _ = add_neighbors(block)
    tab = open_project(ann_in(block, readings: two_winters([400, 0, 600], [380, 500, 610])[1..]))
    expect table_rows(tab)[..3] == [
      "October 2025 | – | +10% | – | 380 kWh | Your readings don't cover the year before. Try pasting old bills",
      "November 2025 | 0 kWh | +20% | – | 500 kWh | You used nothing a year before",
      "December 2025 | 600 kWh | +20% | 720 kWh | 610 kWh | Counts",
    ]
    expect tab.is_visible("November 2025: doesn't count") and dots(tab, "own") == ["83 24"]
  })
}

test "a home that was expected to use nothing is told no percent" with scenarios, test_tabs {
  play(() => {
    block = new_block()
    for name in ["bo", "cy", "di"] { _ = block.add(name, two_winters([9, 9, 9], [0, 0, 0])) }
    tab = open_project(ann_in(block))
    expect trends(tab) == ["-100%", "-100%", "-100%"]
    expect results(tab) == [
      "Used more",
      "Over 3 months, you used 1,490 kWh more than expected.",
      "0 kWh",
      "1,490 kWh",
    ]
  })
}

test "a new project has no months yet, and a deleted one no screen" with scenarios, test_tabs {
  play(() => {
    ann = new_block().add("ann", [])
    attic = add_project(ann, "Attic insulation", "2027-02-02")
    tab = open_project(ann)
    expect tab.is_visible("No whole month has ended since this project.")
    change_project(ann, attic, "Attic insulation", "2027-02-01")
    tab.reload()
    expect table_rows(tab) == ["February 2027 | – | – | – | – | Your readings don't cover it"]

    delete_project(ann, ann.client.send(Server.overview.get())?.projects.first() else never)
    tab.reload()
    expect tab.has_text(css("main"), "Your home has no such project.")
  })
}

test "the page keeps up with 50 projects, and with figures that are too large for an Int"
    with scenarios, test_tabs {
  set_time_limit(5m)
  play(() => {
    block = new_block()
    paste = [(block.add("ann", []), extreme(_ => 99_999_999))] + ["bo", "cy", "di"].map(
      name => (block.add(name, []), extreme(date => if date.day == 1 { 1 } else { 0 }))
    )
    for (resident, home) in paste {
      _ = resident.client.send(Server.readings.add_many(resident.home_id, home.logbook.readings))
    }

    ann = paste[0].0
    for i in 1..50 {
      _ = add_project(ann, "Bulb {i}", "2024-12-{(i % 31 + 1).zero_pad(2)}")
    }

    _ = add_project(ann, "Attic insulation", "2025-01-01")
    expect ann.client.open_tab("/").count(css(".marked li")) == 50
    tab = open_project(ann)
    expect table_rows(tab)[0]
      == "January 2025 | 3,099,999,969 kWh | +309,999,996,800% | 9,609,999,807,800,000,961 kWh | 3,099,999,969 kWh | Counts"
    expect tab.texts(css(".stats dd")) == ["111,389,997,772,200,011,139 kWh", "36,499,999,635 kWh"]
    expect dots(tab, "middle").size == 12
  })
}
