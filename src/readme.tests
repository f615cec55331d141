// Follows the example in README.md, press for press.
import test_tabs { BrowserTab, css, open_tab }
import server/scenarios
import ./helpers/accounts { join_by_form, sign_in_by_form }
import ./helpers/screens { table_rows }
import ./main { play }

fn sign_out(tab: BrowserTab) {
  tab.click("Account")
  tab.click("Sign out")
}

fn add_home(tab: BrowserTab, name: Str, rows: Str) {
  join_by_form(tab, name)
  tab.type("Name of your home", "{name}'s place")
  for label in ["Townhouse", "Gas", "Add my home"] { tab.click(label) }
  for label in ["Readings", "Spreadsheet", "Paste old readings"] { tab.click(label) }
  tab.type("Rows", rows)
  tab.click("Add these")
  sign_out(tab)
}

fn group_the_homes(tab: BrowserTab) {
  sign_in_by_form(tab, "admin", "a-password")
  tab.click("Club")
  tab.click("New group")
  tab.type("Name of the group", "The Row")
  for label in ["Townhouse", "Gas"] { tab.click(css("dialog label", text: label)) }
  tab.click("Save group")
  for name in ["ann", "bo", "cy"] {
    tab.click("Group of {name}'s place")
    tab.click("Put in The Row")
  }

  sign_out(tab)
}

test "the example's three homes get the middle and the verdicts that it shows"
    with scenarios, test_tabs {
  play(() => {
    tab = open_tab("/")
    add_home(tab, "ann", "2025-12-01, 1000\n2026-01-01, 1400\n2026-02-01, 1960")
    add_home(tab, "bo", "2025-11-21, 5000\n2026-01-01, 5410\n2026-02-10, 5970")
    add_home(tab, "cy", "2025-12-01, 200\n2026-01-01, 450\n2026-02-01, 950")
    group_the_homes(tab)

    with_the_group = "It wasn't just you: your group used more too"
    at_home = "You used more than your group's trend explains"
    for (name, december, january, rise, headline) in [
      ("ann", 400, "560 kWh | 500 kWh | 3 | 60 kWh above | Up with the group", 40, with_the_group),
      ("bo", 310, "434 kWh | 500 kWh | 3 | 66 kWh below | Up with the group", 40, with_the_group),
      ("cy", 250, "500 kWh | 500 kWh | 3 | The same | Higher at home", 100, at_home),
    ] {
      sign_in_by_form(tab, name, "a-password")
      expect tab.texts(css(".verdict hgroup > *")) == [
        "January 2026",
        headline,
        "From the month before, your daily use rose {rise}%. In a typical home of your group, it rose 40%.",
      ]
      expect table_rows(tab)[1] == "January 2026 | {january}"
      expect table_rows(tab)[2].starts_with("December 2025 | {december} kWh")
      sign_out(tab)
    }
  })
}
