// Checking a bill's dates on the Readings screen.
import test_tabs
import server/scenarios { becomes_true }
import ../share/logbook { Reading }
import ../share/samples { anns_spring, anns_two_meters, day, reading }
import ./helpers/blocks { new_block, put_in_group, three_alike, three_homes }
import ./helpers/households { enter, like_this_since, neighbor }
import ./helpers/screens { bill_figures, check_bill, table_rows }
import ./main { play }
import ./readings

fn about(middle: Str) -> Text { "About {middle} kWh | Estimated from whole months" }

fn no_middle(month: Str) -> Text { "– | Fewer than three homes cover all of {month}" }

fn evened(own: Str, difference: Str) -> Text {
  "{difference} | Your use counts as {own} kWh here, since it's evened out over whole months like the middle"
}

const unfinished = "Enter two valid dates, in 2000 or later."

test "a bill from one reading to the next has the use that's listed for them"
    with scenarios, test_tabs {
  play(() => {
    (ann, _, cy) = three_homes(new_block())
    tab = ann.client.open_tab("/readings")
    expect check_bill(tab, "2026-03-15", "2026-04-14")
      == "750 kWh | 30 days, 25.0 kWh a day | {about("535")} | {evened("752", "217 kWh above")}"
    expect table_rows(tab)[1] == "Apr 14, 2026 | 02170 | 750 kWh | 30 | 25.0"
    expect check_bill(cy.client.open_tab("/readings"), "2026-03-15", "2026-04-14")
      == "274 kWh | 30 days, 9.1 kWh a day | {about("535")} | {evened("274", "261 kWh below")}"
  })
}

test "a bill that was high for everybody blames nobody" with scenarios, test_tabs {
  play(() => {
    cold_spell = [
      reading("2025-12-15", 0), reading("2026-01-15", 310), reading("2026-02-15", 1860),
      reading("2026-03-15", 2140),
    ]
    (ann, bo, cy) = three_alike(new_block(), cold_spell)
    for home in [ann, bo, cy] {
      expect check_bill(home.client.open_tab("/readings"), "2026-01-15", "2026-02-15")
        == "1,550 kWh | 31 days, 50.0 kWh a day | {about("963")} | {evened("963", "The same")}"
    }
  })
}

test "a bill for a calendar month has that month's figures" with scenarios, test_tabs {
  play(() => {
    tab = three_homes(new_block()).0.client.open_tab("/readings")
    expect check_bill(tab, "2026-03-01", "2026-04-01")
      == "845 kWh | 31 days, 27.3 kWh a day | {about("620")} | {evened("845", "225 kWh above")}"
    tab.click("Overview")
    expect table_rows(tab)[3].starts_with("March 2026 | 845 kWh | 620 kWh | 3 | 225 kWh above")
  })
}

test "two bills that meet add up to the whole, on one meter or two" with scenarios, test_tabs {
  play(() => {
    (ann, _, _) = three_homes(new_block(), anns: each(anns_spring(), anns_two_meters(2170)))
    tab = ann.client.open_tab("/readings")
    expect check_bill(tab, "2026-03-10", "2026-03-20")
      == "275 kWh | 10 days, 27.5 kWh a day | {about("200")} | {evened("272", "72 kWh above")}"
    expect check_bill(tab, "2026-03-20", "2026-05-10")
      == "1,145 kWh | 51 days, 22.5 kWh a day | {about("780")} | {evened("1,173", "393 kWh above")}"
    expect check_bill(tab, "2026-03-10", "2026-05-10")
      == "1,420 kWh | 61 days, 23.3 kWh a day | {about("980")} | {evened("1,445", "465 kWh above")}"
  })
}

test "a bill with days that aren't covered has no total and no difference"
    with scenarios, test_tabs {
  play(() => {
    block = new_block()
    tab = three_homes(block).0.client.open_tab("/readings")
    expect check_bill(tab, "2026-05-20", "2026-06-10")
      == "– | 9 days aren't covered | {no_middle("June 2026")}"
    expect check_bill(tab, "2026-02-20", "2026-06-10")
      == "– | 18 days aren't covered | {no_middle("February 2026")}"
    expect check_bill(tab, "2026-05-20", "2026-06-02")
      == "– | 1 day isn't covered | {no_middle("June 2026")}"
    expect check_bill(block.add("di", []).client.open_tab("/readings"), "2026-03-15", "2026-04-14")
      == "– | 30 days aren't covered | {about("535")}"
  })
}

test "the days before an unseen last number aren't covered" with scenarios, test_tabs {
  play(() => {
    tab = three_homes(new_block(), anns: anns_two_meters(none)).0.client.open_tab("/readings")
    expect check_bill(tab, "2026-03-10", "2026-05-10")
      == "– | 30 days aren't covered | {no_middle("March 2026")}"
  })
}

test "a home that's taken out of its group sees only its own use, and leaves too few"
    with scenarios, test_tabs {
  play(() => {
    block = new_block()
    (ann, _, cy) = three_homes(block)
    (anns, cys) = (ann.client.open_tab("/readings"), cy.client.open_tab("/readings"))
    expect check_bill(anns, "2026-03-15", "2026-04-14").contains(about("535"))
    expect check_bill(cys, "2026-03-15", "2026-04-14").contains(about("535"))

    put_in_group(block.organizer, cy.home_id, none)
    expect becomes_true(
      5s,
      () => bill_figures(anns) == "750 kWh | 30 days, 25.0 kWh a day | {no_middle("March 2026")}",
    )
    expect becomes_true(5s, () => bill_figures(cys) == "274 kWh | 30 days, 9.1 kWh a day")
    expect not cys.screen().contains("group")
  })
}

test "dates that don't make a period are told what's wrong, and get no figures"
    with scenarios, test_tabs {
  play(() => {
    tab = three_homes(new_block()).0.client.open_tab("/readings")
    expect bill_figures(tab) == unfinished
    expect check_bill(tab, "2025-06-01", "2026-06-02")
      == "– | 274 days aren't covered | {no_middle("June 2025")}"
    expect check_bill(tab, "2025-06-01", "2026-06-03") == "The dates can be at most 366 days apart."
    not_after = "The second date has to be after the first."
    expect check_bill(tab, "2026-03-15", "2026-03-15") == not_after
    expect check_bill(tab, "2026-04-14", "2026-03-15") == not_after
    expect check_bill(tab, "1999-12-31", "2000-01-31") == "Enter dates in 2000 or later."
    expect check_bill(tab, "9999-12-30", "9999-12-31")
      == "– | 1 day isn't covered | {no_middle("December 9999")}"

    // A field takes a year of two digits for one that's still being typed.
    expect check_bill(tab, "2026-03-15", "0026-04-14") == unfinished
    expect check_bill(tab, "2026-03-15", "") == unfinished
  })
}

test "a bill whose first month began before the home's \"like this since\" date has no difference"
    with scenarios, test_tabs {
  play(() => {
    block = new_block()
    (ann, _, _) = three_homes(block)
    _ = block.add("di", anns_spring())
    ann.describe(like_this_since("2026-03-15"))
    tab = ann.client.open_tab("/readings")
    expect check_bill(tab, "2026-03-01", "2026-04-01")
      == "845 kWh | 31 days, 27.3 kWh a day | {about("620")} | – | Before your home changed"
    expect check_bill(tab, "2026-03-15", "2026-03-16")
      == "25 kWh | 1 day, 25.0 kWh a day | {about("20")} | – | Before your home changed"
    ann.describe(like_this_since("2026-03-01"))
    tab.reload()
    expect check_bill(tab, "2026-03-15", "2026-03-16")
      == "25 kWh | 1 day, 25.0 kWh a day | {about("23")} | {evened("27", "4 kWh above")}"
  })
}

test "a home that changed in March is set against the middle from April on"
    with scenarios, test_tabs {
  play(() => {
    block = new_block()
    _ = three_homes(block)
    di = block.add("di", [reading("2026-03-01", 0), reading("2026-06-01", 920)])
    di.describe(like_this_since("2026-03-10"))
    tab = di.client.open_tab("/readings")
    expect check_bill(tab, "2026-03-15", "2026-04-14")
      == "300 kWh | 30 days, 10.0 kWh a day | {about("502")} | – | Before your home changed"
    expect check_bill(tab, "2026-04-01", "2026-05-01")
      == "300 kWh | 30 days, 10.0 kWh a day | {about("375")} | {evened("300", "75 kWh below")}"
  })
}

test "a bill has no difference until the home's readings cover all of its months"
    with scenarios, test_tabs {
  play(() => {
    block = new_block()
    _ = three_homes(block)
    di = block.add("di", [reading("2026-03-10", 0), reading("2026-04-19", 400)])
    tab = di.client.open_tab("/readings")
    figures = "300 kWh | 30 days, 10.0 kWh a day | {about("535")}"
    expect check_bill(tab, "2026-03-15", "2026-04-14")
      == "{figures} | – | Your readings don't cover all of March 2026"
    enter(di, [reading("2026-03-01", 0)])
    expect becomes_true(
      5s,
      () => bill_figures(tab).ends_with("Your readings don't cover all of April 2026"),
    )

    // A change at home is the reason that's given first.
    di.describe(like_this_since("2026-03-02"))
    expect becomes_true(5s, () => bill_figures(tab) == "{figures} | – | Before your home changed")
  })
}

test "no bill tells when in a month a neighbor's use fell, or that they've read a part of one"
    with scenarios, test_tabs {
  play(() => {
    (ann, bo, cy) = three_homes(new_block(), anns: anns_spring() + [reading("2026-06-20", 3500)])
    enter(cy, [reading("2026-06-20", 800)])
    tab = ann.client.open_tab("/readings")
    bills = [
      ("2026-03-09", "2026-03-10"), ("2026-03-15", "2026-04-14"), ("2026-06-01", "2026-06-10"),
    ]
    before = bills.map(((from, to)) => check_bill(tab, from, to))

    // Bo, whose home is the middle, was away for a week.
    enter(bo, [reading("2026-03-08", 200), reading("2026-03-15", 207), reading("2026-06-20", 1600)])
    tab.reload()
    expect bills.map(((from, to)) => check_bill(tab, from, to)) == before
  })
}

test "a bill follows a new reading, and its dates aren't kept" with scenarios, test_tabs {
  play(() => {
    ann = neighbor("ann")
    enter(ann, [reading("2027-02-09", 4000)])
    tab = ann.client.open_tab("/readings")
    expect check_bill(tab, "2027-02-15", "2027-02-25") == "– | 10 days aren't covered"
    tab.click("Add a reading")
    tab.type("Number on the meter", "4200")
    tab.click("Save reading")
    expect bill_figures(tab) == "100 kWh | 10 days, 10.0 kWh a day"

    tab.reload()
    expect tab.value("From") == "" and tab.value("To") == "" and bill_figures(tab) == unfinished
  })
}

test "a middle that hasn't come isn't put down to too few homes" with scenarios, test_tabs {
  play(() => {
    tab = three_homes(new_block()).0.client.open_tab("/readings")
    tab.set_network(:offline)
    expect check_bill(tab, "2026-03-15", "2026-04-14")
      == "750 kWh | 30 days, 25.0 kWh a day | – | Loading…"
    scenarios.wait(each(1s, 2m))
    expect not bill_figures(tab).contains("Fewer than three homes")
    tab.set_network(:ok)
    expect becomes_true(1m, () => bill_figures(tab).ends_with(evened("752", "217 kWh above")))
  })
}

test "the page keeps up with the longest bill, after 27 years of the largest daily readings"
    with scenarios, test_tabs {
  set_time_limit(5m)
  play(() => {
    block = new_block()
    ann = block.add("ann", [])
    daily = day("2000-01-01").through(day("2027-03-01")).map(date => Reading {
      date,
      number: 0,
      replacement: logbook.Replacement { old_number: 99_999_999 },
    })

    _ = ann.client.send(Server.readings.add_many(ann.home_id, daily))
    for name in ["bo", "cy"] {
      _ = block.add(name, [reading("2000-01-01", 0), reading("2027-03-01", 99_210_000)])
    }

    expect check_bill(ann.client.open_tab("/readings"), "2026-02-28", "2027-03-01")
      == "36,599,999,634 kWh | 366 days, 99999999.0 kWh a day | {about("3,660,000")} | {evened("36,599,999,634", "36,596,339,634 kWh above")}"
  })
}
