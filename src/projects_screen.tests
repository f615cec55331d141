import test_tabs { css }
import server/scenarios { becomes_true, move_clock }
import ../share/samples { anns_winters, on_firsts }
import ./helpers/blocks { add_neighbors, new_block }
import ./helpers/households { add_project, housemate_of, listed_projects, neighbor }
import ./helpers/screens { results, saved_270 }
import ./main { play }

test "a household adds a project, sees what it saved, renames it and deletes it"
    with scenarios, test_tabs {
  play(() => {
    block = new_block()
    (ann, _) = (block.add("ann", anns_winters()), add_neighbors(block))
    tab = ann.client.open_tab("/")
    tab.click("Projects")
    expect tab.has_text(css("main"), "Add something that you did at home")
    tab.click("Add a project")
    expect tab.value("Date") == "2027-03-01" and tab.attribute("Date", "max") == "2027-03-01"
    tab.type("Name of the project", " ")
    tab.type("Date", "2025-10-01")
    tab.click("Save project")
    expect tab.is_visible("Enter a name of up to 60 characters.")
      and listed_projects(ann).is_empty()
    tab.type("Name of the project", "Attic insulation")
    tab.click("Save project")
    expect tab.texts(css(".project hgroup > *")) == ["Attic insulation", "October 1, 2025"]
    expect results(tab) == saved_270

    housemates = housemate_of(ann, "al").client.open_tab("/projects")
    expect results(housemates) == saved_270
    housemates.click("Change Attic insulation")
    housemates.click("Edit")
    housemates.type("Name of the project", "Loft")
    housemates.click("Save project")
    expect housemates.count(css("dialog")) == 0
    expect becomes_true(5s, () => tab.is_visible("Change Loft"))

    tab.reload()
    tab.click("Change Loft")
    tab.click("Delete")
    tab.click("Delete project")
    expect results(tab).is_empty() and listed_projects(ann).is_empty()
  })
}

test "a result names the other projects that it includes, and the latest is listed first"
    with scenarios, test_tabs {
  play(() => {
    block = new_block()
    (ann, _) = (block.add("ann", anns_winters()), add_neighbors(block))
    _ = add_project(ann, "Chest freezer", "2025-11-20")
    _ = add_project(ann, "Attic insulation", "2025-10-01")
    _ = (add_project(ann, "Boiler", "2024-10-01"), add_project(ann, "Blinds", "2026-01-01"))
    tab = ann.client.open_tab("/projects")
    expect tab.texts(css(".project h2"))
      == ["Blinds", "Chest freezer", "Attic insulation", "Boiler"]
    expect results(tab) == [
      "Too early to tell",
      "It takes 3 months that count, and this has 0.",
      "Too early to tell",
      "It takes 3 months that count, and this has 1.",
      "This result includes “Attic insulation” of October 1, 2025.",
      "Saved",
      "Over 3 months, you used 270 kWh less than expected, or 15%.",
      "This result includes “Chest freezer” of November 20, 2025.",
      "Too early to tell",
      "It takes 3 months that count, and this has 0.",
      "1,760 kWh",
      "1,490 kWh",
    ]
  })
}

test "a result is called rough until six months count" with scenarios, test_tabs {
  play(() => {
    (counted, caution) = each(
      (5, "This is an estimate, and rough until about six months count."),
      (6, "This is an estimate."),
      (11, "This is an estimate."),
    )
    block = new_block()
    two_years = on_firsts("2025-01", List.filled_by(25, i => 300 * i))
    for name in ["bo", "cy", "di"] { _ = block.add(name, two_years[..13 + counted]) }

    // All twelve of its months are listed, however many count.
    ann = block.add("ann", two_years)
    attic = add_project(ann, "Attic insulation", "2026-01-01")
    for address in ["/", "/projects", "/projects/{attic.id}"] {
      tab = ann.client.open_tab(address)
      expect results(tab)[1] == "Over {counted} months, you used within 5% of what was expected."
      expect tab.texts(css(".project small")) == [caution]
    }
  })
}

test "a project that's dated after the device's today can still be renamed"
    with scenarios, test_tabs {
  play(() => {
    ann = neighbor("ann")
    _ = add_project(ann, "Attic", "2027-03-01")
    move_clock(-72h)
    tab = ann.client.open_tab("/projects")
    tab.click("Change Attic")
    tab.click("Edit")
    tab.type("Name of the project", "Loft")
    tab.click("Save project")
    expect listed_projects(ann) == ["Loft 2027-03-01"]
  })
}
