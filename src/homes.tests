import test_tabs { css }
import server/scenarios { move_clock, wait }
import ../share/samples { day }
import ./helpers/accounts { joined, signed_in }
import ./helpers/households { Neighbor, gas_townhouse, like_this_since, neighbor }
import ./main { play }

test "a newcomer sets up their home, and later changes its details" with scenarios, test_tabs {
  play(() => {
    ann = joined("ann")
    tab = ann.open_tab("/")
    expect tab.has_text(
      css("form"),
      "An organizer, or a neighbor who enters false readings, could work out your home's monthly totals.",
    )

    // The sentence ends there, since nothing promises that the total can't be traced to the home.
    expect tab.has_text(
      css("main"),
      "If yours is the middle home, the group sees that total. Nobody",
    )
    tab.type("Name of your home", "14 Alder Street")
    tab.click("Duplex")
    tab.click("Add my home")
    expect not ann.send(Server.homes.has_one())
    tab.click("Wood")
    tab.click("Add my home")

    tab.click("Your home")
    expect tab.texts(css("h1")) == ["14 Alder Street"] and tab.is_checked("Wood")
    tab.click("Heat pump")
    tab.click("Save details")
    expect ann.send(Server.homes.mine()).details
      == HomeDetails { name: "14 Alder Street", home_type: :duplex, heating: :heat_pump }
  })
}

test "nobody has two homes, or changes one that isn't theirs" with scenarios {
  play(() => {
    ann = neighbor("ann")
    expect ann.client.send(Server.homes.set_up(gas_townhouse("Another"))) fails e
      and e.message.starts_with("You're already in a household.")

    change = Edit.of(gas_townhouse("ann's place"), gas_townhouse("Mine"))
    for outsider in [neighbor("bo").client, joined("cy"), signed_in("admin")] {
      expect outsider.send(Server.homes.update(ann.home_id, change)) fails e
        and e.kind is :not_found
    }
  })
}

test "a \"like this since\" date is refused until it has come" with scenarios {
  play(() => {
    (ann, bo, mistyped) = (neighbor("ann"), joined("bo"), like_this_since("2062-01-01"))
    expect ann.describe(mistyped) fails e and e.message == "January 1, 2062 hasn't come yet."
    expect ann.client.send(Server.homes.mine()).details.since is none
    expect bo.send(Server.homes.set_up(mistyped)) fails e
      and e.message == "January 1, 2062 hasn't come yet."
    expect not bo.send(Server.homes.has_one())

    today = like_this_since("2027-03-01")
    ann.describe(today)
    _ = bo.send(Server.homes.set_up(today))
    for client in [ann.client, bo] { expect client.send(Server.homes.mine()).details == today }
  })
}

test "a date that hasn't come can stay if it's saved, and the form takes no other"
    with scenarios, test_tabs {
  play(() => {
    (home_id, years) = (neighbor("ann").home_id, 24h * 365 * 36)
    move_clock(years)
    Neighbor { client: signed_in("ann"), home_id }.describe(like_this_since("2062-01-01"))
    move_clock(-years)

    ann = signed_in("ann")
    tab = ann.open_tab("/home")
    expect tab.attribute("Like this since (optional)", "max") is none
    tab.type("Name of your home", "Oak")
    tab.click("Save details")
    kept = like_this_since("2062-01-01", name: "Oak")
    expect ann.send(Server.homes.mine()).details == kept

    tab.type("Like this since (optional)", "2027-03-02")
    tab.click("Save details")
    expect tab.is_visible("March 2, 2027 hasn't come yet.")
    expect ann.send(Server.homes.mine()).details == kept

    (typed, since) = each(("", none), ("2027-03-01", some(day("2027-03-01"))))
    tab.type("Like this since (optional)", typed)
    tab.click("Save details")
    expect ann.send(Server.homes.mine()).details == HomeDetails { ..kept, since }
    expect tab.attribute("Like this since (optional)", "max") == "2027-03-01"
  })
}

test "a form that was opened yesterday takes today's date" with scenarios, test_tabs {
  play(() => {
    ann = neighbor("ann")
    tab = ann.client.open_tab("/home")
    wait(24h)
    tab.type("Like this since (optional)", "2027-03-02")
    tab.click("Save details")
    expect ann.client.send(Server.homes.mine()).details.since == day("2027-03-02")
  })
}
