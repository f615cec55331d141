import test_tabs { BrowserTab, css }
import server/scenarios { becomes_true }
import ../share/samples { anns_winters, day, on_firsts, reading, replaced }
import ./helpers/blocks { add_neighbors, cold_january, new_block }
import ./helpers/households { add_project, enter, neighbor }
import ./helpers/screens { dots, results, saved_270, table_rows }
import ./main { play }

test "the chart has the home's whole months, and the middle of the homes that cover each"
    with scenarios, test_tabs {
  play(() => {
    tab = cold_january(new_block()).client.open_tab("/")
    expect tab.texts(css(".plot text")) == ["0", "100", "200", "300", "400", "500"]
    expect tab.texts(css(".plot .name")) == ["Dec", "Jan", "Feb"]
    expect dots(tab, "own") == ["17 38", "50 16"]
    expect dots(tab, "middle") == ["17 50", "50 30", "83 44"]
    expect tab.is_visible("January 2027: your home 420 kWh, middle 350 kWh")
    expect tab.is_visible("February 2027: middle 280 kWh")
  })
}

test "the home's line is broken at a month that has a gap" with scenarios, test_tabs {
  play(() => {
    ann = neighbor("ann")
    enter(
      ann,
      on_firsts("2026-12", [0, 320])
        + [replaced("2027-01-02", none, 0), reading("2027-03-01", 580)],
    )
    tab = ann.client.open_tab("/")
    expect dots(tab, "own") == ["17 20", "83 30"] and tab.count(css("g.own line")) == 0
    expect dots(tab, "middle").is_empty()
  })
}

test "a longer span brings in earlier months" with scenarios, test_tabs {
  play(() => {
    ann = neighbor("ann")
    enter(ann, [reading("2024-01-01", 0), reading("2027-03-01", 9000)])
    tab = ann.client.open_tab("/")
    expect dots(tab, "own").size == 13 and tab.texts(css(".plot b")) == ["2026", "2027"]
    tab.click("5 years")
    expect dots(tab, "own").size == 38
  })
}

test "a neighbor's reading brings the middle to a screen that's open" with scenarios, test_tabs {
  play(() => {
    block = new_block()
    (ann, _) = (
      block.add("ann", on_firsts("2026-12", [0, 100])),
      block.add("bo", on_firsts("2026-12", [0, 300])),
    )
    cy = block.add("cy", on_firsts("2026-12", [0]))
    tab = ann.client.open_tab("/")
    expect tab.is_visible("December 2026: your home 100 kWh, fewer than three homes")
    enter(cy, [reading("2027-01-01", 250)])
    expect becomes_true(
      5s,
      () => tab.is_visible("December 2026: your home 100 kWh, middle 250 kWh"),
    )
  })
}

test "a cold month for everybody is told from a change at home" with scenarios, test_tabs {
  play(() => {
    ann = cold_january(new_block())
    tab = ann.client.open_tab("/")
    expect tab.texts(css(".verdict hgroup > *")) == [
      "January 2027",
      "It wasn't just you: your group used more too",
      "From the month before, your daily use rose 35%. In a typical home of your group, it rose 40%.",
    ]
    expect tab.texts(css(".stats dd"))
      == ["420 kWh", "13.5 a day", "350 kWh", "From 3 homes", "70 kWh above"]

    // In February Bo's daily use rose 3%, and Cy's 77%. Di has no January to start from.
    enter(ann, [reading("2027-03-01", 1570)])
    tab.reload()
    expect tab.texts(css(".verdict hgroup > *")) == [
      "February 2027",
      "You used more than your group's trend explains",
      "From the month before, your daily use rose 121%. In a typical home of your group, it rose 77%.",
    ]
    expect tab.texts(css(".stats dd"))
      == ["840 kWh", "30.0 a day", "420 kWh", "From 4 homes", "420 kWh above"]
  })
}

test "a home with no group sees its last whole month, and the same month a year before"
    with scenarios, test_tabs {
  play(() => {
    ann = neighbor("ann")
    enter(ann, [reading("2026-01-01", 0), reading("2026-02-01", 500), reading("2027-02-11", 4250)])
    tab = ann.client.open_tab("/")
    expect tab.texts(css(".eyebrow")) == ["January 2027"]
    expect tab.texts(css(".stats dd"))
      == ["310 kWh", "10.0 a day", "–", "Fewer than three homes", "500 kWh"]
  })
}

test "the overview says which reading would complete the next month" with scenarios, test_tabs {
  play(() => {
    (dates, advice) = each(
      ("", "Start with what your meter says today."),
      ("2027-02-02", "Any reading after Mar 31 will complete March 2027."),
      ("2027-02-01", "One today would complete February 2027."),
      ("2027-01-20 2027-02-28", "One today would complete February 2027."),
      ("2027-01-20 2027-03-01", "Any reading after Mar 31 will complete March 2027."),
    )
    ann = neighbor("ann")
    for date in dates.words() { enter(ann, [reading(date, 100)]) }
    tab = ann.client.open_tab("/")
    expect tab.has_text(css(".next-step"), advice)
    expect tab.has_text(css("main"), "Your organizer hasn't put your home in a group yet.")
  })
}

test "the page keeps up with 27 years of daily readings, and the largest numbers"
    with scenarios, test_tabs {
  set_time_limit(5m)
  play(() => {
    ann = neighbor("ann")
    dates = day("2000-01-01").through(day("2027-03-01"))
    daily = List.filled_by(dates.size, i => Reading { date: dates[i], number: i * 10_000 })
    _ = ann.client.send(Server.readings.add_many(ann.home_id, daily))
    tab = ann.client.open_tab("/")
    expect tab.is_visible("February 2027: your home 280,000 kWh, fewer than three homes")
    tab.click("Readings")
    expect tab.texts(css(".meter-number"))[0] == "99210000"
  })
}

test "a saving at home stays the headline until a later month has been compared"
    with scenarios, test_tabs {
  play(() => {
    block = new_block()
    _ = block.add("bo", on_firsts("2026-12", [0, 400, 780]))
    _ = block.add("cy", on_firsts("2026-12", [0, 500, 1000]))
    tab = block.add("ann", on_firsts("2026-12", [0, 300, 510, 700])).client.open_tab("/")
    expect tab.texts(css(".verdict hgroup > *")) == [
      "January 2027",
      "You used less than your group's trend explains",
      "From the month before, your daily use fell 30%. In a typical home of your group, it fell 5%.",
    ]
    expect tab.texts(css(".stats dd"))
      == ["210 kWh", "6.8 a day", "380 kWh", "From 3 homes", "170 kWh below"]
    expect table_rows(tab)[1]
      == "February 2027 | 190 kWh | – | Fewer than three homes | – | Too few homes"
  })
}

test "the overview has the latest-dated project's result, and the same months as without it"
    with scenarios, test_tabs {
  play(() => {
    block = new_block()
    (ann, _) = (block.add("ann", anns_winters()), add_neighbors(block))
    tab = ann.client.open_tab("/")
    months = table_rows(tab)
    expect results(tab).is_empty() and not tab.is_visible("Latest project")
    _ = add_project(ann, "Attic insulation", "2025-10-01")
    tab.reload()
    expect tab.texts(css(".project hgroup > *"))
      == ["Latest project", "Attic insulation", "October 1, 2025"]
    expect results(tab) == saved_270 and table_rows(tab) == months

    _ = (add_project(ann, "Chest freezer", "2025-11-20"), add_project(ann, "Boiler", "2024-10-01"))
    tab.reload()
    expect tab.texts(css(".project h2")) == ["Chest freezer"]
    expect results(tab)[..2]
      == ["Too early to tell", "It takes 3 months that count, and this has 1."]

    _ = add_project(ann, "Blinds", "2025-11-20")
    tab.reload()
    expect tab.texts(css(".project h2")) == ["Blinds"]
  })
}

// Gives how far across the chart each project's mark is.
fn marks(tab: BrowserTab) -> List<Text> {
  List.filled_by(tab.count(css(".mark")), i => {
    style = tab.attribute(css(".mark:nth-of-type({i + 1})"), "style") else never
    (style.cut(':').1?.cut('%').0.trim().to_float() else never).to_fixed(0)
  })
}

test "the chart marks each project at its date, or at the edge" with scenarios, test_tabs {
  play(() => {
    ann = neighbor("ann")
    enter(ann, anns_winters())
    _ = (add_project(ann, "Freezer", "2025-11-20"), add_project(ann, "Attic", "2025-10-01"))
    _ = (add_project(ann, "Blinds", "2026-01-01"), add_project(ann, "Boiler", "2024-11-01"))
    tab = ann.client.open_tab("/")
    expect tab.texts(css(".marked li > :last-child")) == [
      "Boiler, Nov 1, 2024 (before these months)",
      "Attic, Oct 1, 2025",
      "Freezer, Nov 20, 2025",
      "Blinds, Jan 1, 2026 (after these months)",
    ]

    // The chart has the 13 months from December 2024, and then the 15 from October.
    expect marks(tab) == ["0", "77", "89", "100"]
    tab.click("2 years")
    expect marks(tab) == ["7", "80", "91", "100"]
    tab.click("Attic")
    expect tab.texts(css("h1")) == ["Attic"]
  })
}
