import test_tabs
import server/scenarios { checkpoint, kill, start, wait }
import ../share/samples { day, light_january }
import ./helpers/accounts { set_disabled }
import ./helpers/blocks { new_block, three_alike }
import ./helpers/households { housemate_of, neighbor, user_id_of }
import ./helpers/screens { table_rows }
import ./household
import ./main { play }

test "the next reminder is on the coming first of a month" {
  new_year = day("2027-01-01").start_of_day() + 15h
  expect next_time(new_year - each(1ms, 20h, 744h)) == new_year
  expect next_time(new_year) == day("2027-02-01").start_of_day() + 15h
}

test "only those who still want a reminder get one, even after a restart"
    with scenarios, test_tabs {
  play(() => {
    (ann, bo) = (neighbor("ann"), neighbor("bo"))
    cy = housemate_of(ann, "cy")
    tab = ann.client.open_tab("/home")
    tab.click("Email me on the first of each month")
    expect tab.is_checked("Email me on the first of each month")
    tab.close()
    for is_wanted in [true, false] { bo.client.send(Server.reminders.switch(is_wanted)) }
    cy.client.send(Server.reminders.switch(true))
    cy.client.send(Server.household.remove(cy.home_id, user_id_of(cy)))

    // A scene starts at 09:00 on March 1, so the first is due in six hours.
    since = checkpoint()
    kill()
    start([])
    wait(5h)
    expect since.outgoing_calls("MAIL ann@example.com").is_empty()
    wait(2h)
    expect ["ann", "bo", "cy"].map(name => since.outgoing_calls("MAIL {name}@example.com").size)
      == [1, 0, 0]

    // The server is down when April's is due, and sends it once it's back.
    kill()
    wait(744h)
    start([])
    wait(1m)
    expect since.outgoing_calls("MAIL ann@example.com").size == 2
  })
}

test "a disabled resident gets no reminder, and their home still counts in its group"
    with scenarios, test_tabs {
  play(() => {
    (ann, bo, cy) = three_alike(new_block(), light_january())
    for resident in [bo, cy] { resident.client.send(Server.reminders.switch(true)) }
    months = table_rows(ann.client.open_tab("/"))
    set_disabled(user_id_of(cy), true)
    expect table_rows(ann.client.open_tab("/")) == months
    expect months[2].starts_with("January 2026 | 310 kWh | 310 kWh | 3 |")

    since = checkpoint()
    wait(7h)
    expect ["bo", "cy"].map(name => since.outgoing_calls("MAIL {name}@example.com").size) == [1, 0]
  })
}
