import test_tabs { css }
import server/scenarios { becomes_true }
import ../share/housing { HomeDetails }
import ./groups
import ./helpers/accounts { joined, signed_in }
import ./helpers/blocks { cold_january, gas_townhouses, new_block, placement_of }
import ./helpers/households { gas_townhouse, neighbor }
import ./helpers/screens { dots, table_rows }
import ./main { play }

test "an organizer makes a group, and is offered it only for the homes that fit"
    with scenarios, test_tabs {
  play(() => {
    (_, bo) = (neighbor("ann"), neighbor("bo"))
    bo.describe(HomeDetails { ..gas_townhouse("Oak"), heating: :wood })
    tab = signed_in("admin").open_tab("/club")
    expect tab.is_visible("2 homes are waiting for a group.")
    tab.click("New group")
    tab.type("Name of the group", "The Row")
    tab.click(css("dialog label", text: "Townhouse"))
    tab.click("Save group")
    expect tab.has_text(css("dialog"), "Choose at least one kind of heating.")
    tab.click(css("dialog label", text: "Gas"))
    tab.click("Save group")

    tab.click("Group of ann's place")
    tab.click("Put in The Row")
    expect table_rows(tab) == [
      "Oak | bo | Townhouse | Wood | Choose a group",
      "ann's place | ann | Townhouse | Gas | The Row",
    ]
    expect tab.is_visible("1 home, needs 2 more") and not tab.is_visible("Delete The Row")
    tab.click("Group of Oak")
    expect tab.texts(css("[role=menuitem]")) == ["No group takes this type and heating"]
    tab.press("escape")

    tab.click("Edit The Row")
    tab.click(css("dialog label", text: "Wood"))
    tab.click("Save group")
    tab.click("Group of Oak")
    tab.click("Put in The Row")
    expect tab.is_visible("2 homes, needs 1 more") and not tab.has_text(css("main"), "waiting")
  })
}

test "an organizer deletes the one group that has no homes" with scenarios, test_tabs {
  play(() => {
    (row, _, lane) = (new_block("The Row"), new_block("Empty"), new_block("The Lane"))
    _ = (row.add("ann", []), lane.add("bo", []))
    tab = row.organizer.open_tab("/club")
    expect tab.texts(css(".tiles h2")) == ["The Row", "Empty", "The Lane"]
    tab.click("Delete Empty")
    tab.click("Delete group")
    expect tab.texts(css(".tiles h2")) == ["The Row", "The Lane"]
  })
}

test "a home isn't placed if its heating changes while the organizer's request is on its way"
    with scenarios, test_tabs {
  play(() => {
    (organizer, ann) = (signed_in("admin"), neighbor("ann"))
    _ = organizer.send(Server.groups.add(gas_townhouses))
    tab = organizer.open_tab("/club")
    tab.click("Group of ann's place")
    tab.set_network(:late_request(2s))
    tab.click("Put in Gas townhouses")
    ann.describe(HomeDetails { ..gas_townhouse("ann's place"), heating: :heat_pump })
    expect becomes_true(10s, () => tab.has_text(css("body"), "has changed since"))
    expect placement_of(organizer, ann.home_id).group_id is none
  })
}

test "a resident has no link to the club's screen, and is refused at its address"
    with scenarios, test_tabs {
  play(() => {
    tab = joined("ann").open_tab("/")
    expect tab.texts(css("nav a")) == ["Overview"]
    tab.visit("/club")
    expect tab.texts(css("h1")) == ["You don't have permission to do that."]
  })
}

test "an organizer sees a group's middle, and how many of its homes cover each month"
    with scenarios, test_tabs {
  play(() => {
    block = new_block()
    _ = cold_january(block)
    tab = block.organizer.open_tab("/club")
    tab.click(css("a", text: "The Row"))
    expect table_rows(tab) == [
      "February 2027 | 3 of 4 | 280 kWh | –",
      "January 2027 | 3 of 4 | 350 kWh | rose 40%",
      "December 2026 | 3 of 4 | 250 kWh | –",
    ]
    expect dots(tab, "middle") == ["17 38", "50 13", "83 30"] and dots(tab, "own").is_empty()
  })
}
