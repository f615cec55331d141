import test_tabs
import server/scenarios { checkpoint, kill, start, wait }
import ../share/samples { day }
import ./helpers/households { housemate_of, neighbor, user_id_of }
import ./household
import ./main { play }

test "the next reminder is on the coming first of a month" {
  new_year = day("2027-01-01").start_of_day() + 15h
  expect next_time(new_year - each(1ms, 20h, 744h)) == new_year
  expect next_time(new_year) == day("2027-02-01").start_of_day() + 15h
}

test "only those who still want a reminder get one, even after a restart"
    with scenarios, test_tabs {
  play(() => {
    (ann, bo) = (neighbor("ann"), neighbor("bo"))
    cy = housemate_of(ann, "cy")
    tab = ann.client.open_tab("/home")
    tab.click("Email me on the first of each month")
    expect tab.is_checked("Email me on the first of each month")
    tab.close()
    for is_wanted in [true, false] { bo.client.send(Server.reminders.switch(is_wanted)) }
    cy.client.send(Server.reminders.switch(true))
    cy.client.send(Server.household.remove(cy.home_id, user_id_of(cy)))

    // A scene starts at 09:00 on March 1, so the first is due in six hours.
    since = checkpoint()
    kill()
    start([])
    wait(5h)
    expect since.outgoing_calls("MAIL ann@example.com").is_empty()
    wait(2h)
    expect ["ann", "bo", "cy"].map(name => since.outgoing_calls("MAIL {name}@example.com").size)
      == [1, 0, 0]

    // The server is down when April's is due, and sends it once it's back.
    kill()
    wait(744h)
    start([])
    wait(1m)
    expect since.outgoing_calls("MAIL ann@example.com").size == 2
  })
}
