import tasks
import test_tabs { BrowserTab, css }
import server/scenarios { becomes_true, move_clock, wait }
import ../share/samples { reading, replaced }
import ./groups
import ./helpers/accounts { joined, set_disabled, signed_in }
import ./helpers/households {
  Neighbor, ask_in, enter, gas_townhouse, housemate_of, neighbor, numbers_of, user_id_of,
}
import ./homes
import ./main { play }
import ./people
import ./readings

test "someone who is invited before they sign up joins the home, and sees its readings"
    with scenarios, test_tabs {
  play(() => {
    ann = neighbor("ann")
    enter(ann, [reading("2027-02-01", 4200)])
    anns_tab = ann.client.open_tab("/home")
    anns_tab.type("Email of someone who lives with you", "Bo@Example.com")
    anns_tab.click("Invite")

    bos_tab = joined("bo").open_tab("/")
    expect bos_tab.has_text(css("main"), "ann (ann@example.com) would like to share")
    bos_tab.click("Join ann's place")
    bos_tab.click("Readings")
    expect bos_tab.is_visible("04200")
    expect becomes_true(5s, () => anns_tab.texts(css(".housemate")) == ["ann (you)", "bo"])
    expect not anns_tab.is_visible("Withdraw bo@example.com")
  })
}

test "an invitation is only for its address, and ends when it's withdrawn or declined"
    with scenarios {
  play(() => {
    (ann, bo, organizer) = (neighbor("ann"), joined("bo"), signed_in("admin"))
    accepting = Server.household.accept(ann.home_id)
    ask_in(ann, "bo")
    expect organizer.send(Server.household.offers()).is_empty()
    expect organizer.send(accepting) fails e and e.kind is :not_found
    expect ask_in(Neighbor { client: organizer, home_id: ann.home_id }, "admin") fails e
      and e.kind is :not_found

    ann.client.send(Server.household.withdraw(ann.home_id, "bo@example.com"))
    expect bo.send(accepting) fails e and e.message == "That invitation is no longer open."
    ask_in(ann, "bo")
    bo.send(Server.household.decline(ann.home_id))
    expect bo.send(accepting) fails e and e.message == "That invitation is no longer open."
  })
}

test "someone who has a home can't join another, and a home has ten invitations at most"
    with scenarios {
  play(() => {
    (ann, bo) = (neighbor("ann"), neighbor("bo"))
    ask_in(ann, "bo")
    expect bo.client.send(Server.household.accept(ann.home_id)) fails e
      and e.message.starts_with("You're already in a household.")
    for number in 2..=10 { ask_in(ann, "guest{number}") }
    expect ask_in(ann, "cy") fails e
      and e.message == "You have 10 invitations open. Withdraw one first."
  })
}

test "of two housemates who read the meter on one day, the slower is told"
    with scenarios, test_tabs {
  play(() => {
    ann = neighbor("ann")
    tab = housemate_of(ann, "bo").client.open_tab("/")
    tab.click("Add a reading")
    tab.type("Number on the meter", "4201")
    tab.set_network(:late_request(2s))
    tab.click("Save reading")
    enter(ann, [reading("2027-03-01", 4200)])
    expect becomes_true(10s, () => tab.is_visible("There's already a reading for March 1, 2027."))
    expect numbers_of(ann) == [4200]
  })
}

test "a lodger can't remove the owner, and has no way back once removed" with scenarios, test_tabs {
  play(() => {
    ann = neighbor("ann")
    bo = housemate_of(ann, "bo")
    enter(bo, [reading("2027-02-01", 4200)])
    ask_in(bo, "friend")
    ask_in(ann, "bo")
    bos_tab = bo.client.open_tab("/home")
    expect not bos_tab.is_visible("Remove ann") and not bos_tab.is_visible("Delete this home")
    expect bo.client.send(Server.household.remove(ann.home_id, user_id_of(ann))) fails e
      and e.kind is :forbidden
    expect bo.client.send(Server.homes.delete(ann.home_id)) fails e
      and e.message.starts_with("Someone else lives here too")

    bos_tab.click("Readings")
    anns_tab = ann.client.open_tab("/home")
    anns_tab.click("Remove bo")
    anns_tab.click("Remove them")
    expect becomes_true(5s, () => not bos_tab.is_visible("04200"))
    expect numbers_of(bo) fails e and e.kind is :forbidden
    expect enter(bo, [reading("2027-02-02", 4300)]) fails e and e.kind is :not_found
    expect bo.client.send(Server.household.accept(ann.home_id)) fails e and e.kind is :not_found
    expect ann.client.send(Server.household.people()).invited.is_empty()
    expect numbers_of(ann) == [4200]
  })
}

fn invitations_listed(tab: BrowserTab) -> Text {
  tab.texts(css(".list li:has(> [aria-label^=Withdraw]) small")).join(" | ")
}

test "a disabled lodger's invitation is on hold, until they're enabled or a housemate sends it"
    with scenarios, test_tabs {
  play(() => {
    ann = neighbor("ann")
    lodger = housemate_of(ann, "lodger")
    lodger_id = user_id_of(lodger)
    ask_in(lodger, "second")
    ask_in(ann, "son")
    second = joined("second")
    (anns_tab, open_before) = (ann.client.open_tab("/home"), second.open_tab("/"))
    expect invitations_listed(anns_tab) == "Invited | Invited"

    open_before.set_network(:late_request(5s))
    open_before.click("Join ann's place")
    set_disabled(lodger_id, true)
    expect becomes_true(20s, () => open_before.is_visible("That invitation is no longer open."))
    wait(10s)
    expect not second.send(Server.homes.has_one())
    seconds_tab = second.open_tab("/")
    expect not seconds_tab.screen().contains("ann's place")
    expect becomes_true(5s, () => invitations_listed(anns_tab) == "On hold | Invited")
    joined("son").send(Server.household.accept(ann.home_id))

    if each("enabled", "sent again") == "enabled" {
      set_disabled(lodger_id, false)
    } else {
      ask_in(ann, "second")
    }

    expect becomes_true(5s, () => invitations_listed(anns_tab) == "Invited")
    expect becomes_true(5s, () => seconds_tab.is_visible("Join ann's place"))
    seconds_tab.click("Join ann's place")
    expect second.send(Server.homes.mine()).id == ann.home_id
  })
}

test "an invitation that's on hold can be withdrawn or declined, and then stays ended"
    with scenarios, test_tabs {
  play(() => {
    ann = neighbor("ann")
    lodger = housemate_of(ann, "lodger")
    lodger_id = user_id_of(lodger)
    for name in ["one", "two"] { ask_in(lodger, name) }
    (one, two) = (joined("one"), joined("two"))

    // The delay keeps this screen from hearing of the hold before its button is pressed.
    open_before = two.open_tab("/")
    open_before.set_network(:late_request(5s))
    set_disabled(lodger_id, true)
    anns_tab = ann.client.open_tab("/home")
    expect invitations_listed(anns_tab) == "On hold | On hold"

    anns_tab.click("Withdraw one@example.com")
    expect invitations_listed(anns_tab) == "On hold"
    open_before.click("Decline ann's place")
    wait(20s)
    expect invitations_listed(anns_tab) == ""

    set_disabled(lodger_id, false)
    for guest in [one, two] { expect guest.send(Server.household.offers()).is_empty() }
    anns_tab.reload()
    expect invitations_listed(anns_tab) == ""
  })
}

test "an invitation that's on hold counts among the ten, and can still be sent again"
    with scenarios {
  play(() => {
    ann = neighbor("ann")
    lodger = housemate_of(ann, "lodger")
    for number in 1..=10 { ask_in(lodger, "guest{number}") }
    set_disabled(user_id_of(lodger), true)
    expect ask_in(ann, "cy") fails e and e.message.starts_with("You have 10 invitations open.")
    ask_in(ann, "Guest3")
    joined("guest3").send(Server.household.accept(ann.home_id))
  })
}

test "an invitation that's accepted as its sender is disabled is either used or on hold"
    with scenarios {
  play(() => {
    simulate(only: [], () => {
      ann = neighbor("ann")
      lodger = housemate_of(ann, "lodger")
      ask_in(lodger, "second")
      (second, organizer, lodger_id) = (joined("second"), signed_in("admin"), user_id_of(lodger))
      replies = tasks.map_index(2, i => {
        if i == 0 {
          return second.post_call(Server.household.accept(ann.home_id))
        }

        organizer.post_call(Server.people.set_disabled(lodger_id, true))
      })

      is_in = second.send(Server.homes.has_one())
      expect replies.map(reply => reply.status()) == [if is_in { 200 } else { 404 }, 200]
      expect ann.client.send(Server.household.on_hold()).size == if is_in { 0 } else { 1 }
    })
  })
}

test "who came first doesn't change when the server's clock is set back" with scenarios {
  play(() => {
    ann = neighbor("ann")
    move_clock(-1h)
    bo = housemate_of(ann, "bo")
    cy = housemate_of(ann, "cy")
    for (later, earlier) in [(bo, ann), (cy, ann), (cy, bo)] {
      expect later.client.send(Server.household.remove(ann.home_id, user_id_of(earlier))) fails e
        and e.kind is :forbidden
    }

    bo.client.send(Server.household.remove(ann.home_id, user_id_of(cy)))
    ann.client.send(Server.household.remove(ann.home_id, user_id_of(bo)))
  })
}

test "one person leaves, and the last deletes the home with its readings"
    with scenarios, test_tabs {
  play(() => {
    ann = neighbor("ann")
    bo = housemate_of(ann, "bo")
    enter(ann, [reading("2027-02-01", 4200)])
    ask_in(bo, "friend")
    anns_tab = ann.client.open_tab("/home")
    anns_tab.click("Leave this household")
    anns_tab.click("Leave")
    expect anns_tab.is_visible("Add my home") and numbers_of(bo) == [4200]

    bos_tab = bo.client.open_tab("/home")
    bos_tab.click("Delete this home")
    bos_tab.click("Delete it")
    expect bos_tab.is_visible("Add my home")
    expect signed_in("admin").send(Server.groups.club()).homes.is_empty()
  })
}

test "when the last two leave at once, one stays with the readings" with scenarios {
  play(() => {
    simulate(only: [], () => {
      ann = neighbor("ann")
      both = [housemate_of(ann, "bo"), ann]
      replies = tasks.map_index(
        2,
        i => both[i].client.post_call(
          Server.household.remove(both[i].home_id, user_id_of(both[i]))
        ),
      )
      expect replies.count(reply => reply.status() == 200) == 1
      expect replies.count(reply => reply.contains("You're the only one left.")) == 1
    })
  })
}

test "someone who can't remove the first resident takes the readings to a new home"
    with scenarios, test_tabs {
  play(() => {
    ann = neighbor("ann")
    history = [reading("2027-01-01", 100, "Away, mostly"), replaced("2027-02-01", 400, 0)]
    enter(ann, history)
    bo = housemate_of(ann, "bo").client
    tab = bo.open_tab("/readings")
    tab.click("Spreadsheet")
    tab.click("Download your readings")
    rows = tab.downloads()[0].text().lines().join("\n")
    tab.click("Your home")
    tab.click("Leave this household")
    tab.click("Leave")

    _ = bo.send(Server.homes.set_up(gas_townhouse("Oak")))
    tab.visit("/readings")
    tab.click("Spreadsheet")
    tab.click("Paste old readings")
    tab.type("Rows", rows)
    tab.click("Add these")
    expect bo.send(Server.readings.list()) == history
  })
}
