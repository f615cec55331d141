// These scenes need Chromium, which lays the page out.
import test_tabs { BrowserTab, css }
import server/scenarios
import ../share/samples { anns_winters, reading }
import ./helpers/blocks { add_neighbors, new_block, put_in_group, three_homes }
import ./helpers/households { Neighbor, add_project, enter, gas_townhouse }
import ./helpers/screens { check_bill }
import ./homes
import ./main { play }

// Each of the table's cells shows, whole, between the screen's edges.
fn check_fits(tab: BrowserTab, width: Int, cells: Int) {
  boxes = tab.bounding_boxes(css("tbody tr > *"))
  expect boxes.size == cells
  expect boxes.all(box => box.width > 0.0 and box.x >= 0.0 and box.x + box.width <= F64(width))
  expect not tab.overflows_horizontally(css("html, nav, div:has(> table), tbody tr > *"))
}

test "a phone shows every month's row and a project's, either way up, with no sideways scrolling"
    with scenarios, test_tabs {
  set_time_limit(2m)
  play(() => {
    // An organizer who has a home gets the most links.
    block = new_block()
    _ = add_neighbors(block)
    home_id = block.organizer.send(Server.homes.set_up(gas_townhouse("Elm")))
    put_in_group(block.organizer, home_id, block.group_id)
    ann = Neighbor { client: block.organizer, home_id }
    enter(ann, anns_winters()[1..])
    attic = add_project(ann, "W".repeat(60), "2025-10-01")

    tab = ann.client.open_tab("/")
    for (width, height) in [(390, 844), (780, 360)] {
      tab.resize(width, height)
      tab.visit("/")
      expect tab.is_visible("5 kWh above") and tab.is_visible("Up with the group")
      check_fits(tab, width, 16 * 6)
      tab.visit("/projects/{attic.id}")
      expect tab.is_visible("720 kWh") and tab.is_visible("Try pasting old bills")
      check_fits(tab, width, 12 * 6)
      tab.visit("/projects")
      expect not tab.overflows_horizontally(css("html"))
    }
  })
}

test "a phone shows a bill's dates and figures, with no sideways scrolling"
    with scenarios, test_tabs {
  set_time_limit(2m)
  play(() => {
    largest = [reading("2026-03-01", 0), reading("2026-06-01", 99_999_999)]
    tab = three_homes(new_block(), anns: largest).0.client.open_tab("/readings")
    for (width, height) in [(320, 640), (390, 844), (780, 360)] {
      tab.resize(width, height)
      expect check_bill(tab, "2026-03-01", "2026-06-01").contains("| 99,998,619 kWh above |")
      boxes = tab.bounding_boxes(css(".bill input, .bill dd"))
      expect boxes.size == 8
      expect boxes.all(box => box.width > 0.0 and box.x >= 0.0 and box.x + box.width <= F64(width))
      expect not tab.overflows_horizontally(css("html, .bill, .bill input, .bill dd"))
    }
  })
}
