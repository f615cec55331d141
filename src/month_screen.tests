import test_tabs { css, role }
import server/scenarios
import ../share/samples { light_january, reading, replaced }
import ./helpers/accounts { joined }
import ./helpers/blocks { cold_january, new_block, three_alike }
import ./helpers/households { enter, like_this_since, neighbor }
import ./helpers/screens { table_rows }
import ./main { play }

test "the table has each month's figures, or the reason that it isn't compared"
    with scenarios, test_tabs {
  play(() => {
    ann = cold_january(new_block())
    tab = ann.client.open_tab("/")
    expect table_rows(tab) == [
      "February 2027 | – | 280 kWh | 3 | – | 19 days not covered",
      "January 2027 | 420 kWh | 350 kWh | 3 | 70 kWh above | Up with the group",
      "December 2026 | 310 kWh | 250 kWh | 3 | 60 kWh above | Month before isn't compared",
    ]

    ann.describe(like_this_since("2026-12-15"))
    tab.reload()
    expect table_rows(tab)[2]
      == "December 2026 | 310 kWh | – | Fewer than three homes | – | Before your home changed"
  })
}

test "a month opens from the chart, and shows the days and readings behind it"
    with scenarios, test_tabs {
  play(() => {
    tab = cold_january(new_block()).client.open_tab("/")
    tab.click("January 2027: your home 420 kWh, middle 350 kWh")
    expect tab.texts(css(".day b")) == List.filled(20, Text("10")) + List.filled(11, Text("20"))
    expect tab.is_visible(role(:img, "Read on Jan 21, 2027"))
      and tab.count(css(".day [role=img]")) == 1
    expect tab.texts(css(".list small"))
      == ["310 kWh in 31 days, 20 in January", "400 kWh in 20 days, 11 in January", "“Guests”"]
    expect tab.texts(css(".list strong")) == ["200 kWh", "220 kWh"]

    // January 1 is a Friday.
    expect tab.count(css(".calendar > span:not(.weekday)")) == 4

    tab.click("February")
    expect tab.has_text(css(".alert"), "your readings don't cover every day")
    expect tab.texts(css(".stats dd"))
      == ["180 kWh", "9 of 28 days covered", "280 kWh", "From 3 homes"]
  })
}

test "the days before an unseen replacement are shown as unknown" with scenarios, test_tabs {
  play(() => {
    ann = neighbor("ann")
    enter(ann, [
      reading("2027-01-20", 0), reading("2027-02-01", 90), replaced("2027-02-03", none, 0),
      reading("2027-02-07", 10),
    ])
    tab = ann.client.open_tab("/months/2027-02")
    expect tab.texts(css(".day b"))[..7] == ["–", "–", "2", "3", "2", "3", "–"]
    expect tab.texts(css(".list strong")) == ["Unknown", "10 kWh"]
  })
}

test "a month lists the stretch that has its last day, and not one that ends as it begins"
    with scenarios, test_tabs {
  play(() => {
    ann = neighbor("ann")
    enter(ann, [
      reading("2026-12-20", 0), reading("2027-01-01", 50), reading("2027-01-31", 350),
      reading("2027-02-02", 390),
    ])
    expect ann.client.open_tab("/months/2027-01").texts(css(".list strong"))
      == ["300 kWh", "20 kWh"]
  })
}

test "a month that began before the home changed has its figures, but no difference or verdict"
    with scenarios, test_tabs {
  play(() => {
    block = new_block()
    _ = three_alike(block, light_january())
    di = block.add("di", light_january())
    di.describe(like_this_since("2026-01-15"))
    tab = di.client.open_tab("/months/2026-01")
    expect tab.texts(css(".alert")) == [
      "Your home isn't in this month's comparison, because its type or heating was different then.",
    ]
    expect tab.texts(css(".stats dd")) == ["310 kWh", "10.0 a day", "310 kWh", "From 3 homes"]
    expect tab.count(css(".verdict, .reason")) == 0
  })
}

test "someone who has no home is told to set one up, at a month and under Projects"
    with scenarios, test_tabs {
  play(() => {
    tab = joined("ed").open_tab(each("/months/2026-01", "/projects"))
    expect tab.texts(css(".empty")) == ["Set up your home first."]
  })
}
