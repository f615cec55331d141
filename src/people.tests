import test_tabs
import server/scenarios { anonymous, checkpoint }
import ./helpers/accounts { account_id, invited, mailed_code, set_disabled, signed_in }
import ./helpers/screens { table_rows }
import ./main { play }
import ./people
import ./reset

test "an admin invites an organizer, demotes them, and disables them" with scenarios, test_tabs {
  play(() => {
    (office, since) = (signed_in("admin").open_tab("/account"), checkpoint())
    office.click("People")
    office.click("Invite someone")
    office.type("Their name", "ann")
    office.type("Their email", "ann@example.com")
    office.type("Their role", "organizer")
    office.click("Invite")
    anonymous().send(Server.reset.set_password(mailed_code("ann", since), "a-password"))

    ann = signed_in("ann")
    expect ann.send(Server.people.list()).size == 2
    office.click("Change ann@example.com")
    office.click("Make resident")
    expect ann.send(Server.people.list()) fails e and e.kind is :forbidden
    office.click("Change ann@example.com")
    office.click("Disable")
    expect ann.send(Server.people.list()) fails e and e.kind is :signed_out
  })
}

test "an organizer can't give a role, or change their equals or an admin" with scenarios {
  play(() => {
    ((ann, _), _) = (invited("ann", :organizer), invited("bo", :organizer))
    inviting = Server.people.invite("cy", "cy@example.com", :organizer)
    expect ann.send(inviting) fails e and e.kind is :forbidden
    for person in ann.send(Server.people.list()) {
      expect ann.send(Server.people.set_disabled(person.id, true)) fails e and e.kind is :forbidden
    }
  })
}

test "an admin can disable another, even the first, but not themselves" with scenarios {
  play(() => {
    ((ann, ann_id), first) = (invited("ann", :admin), signed_in("admin"))
    ann.send(Server.people.set_disabled(account_id(ann, "admin"), true))
    expect first.send(Server.people.list()) fails e and e.kind is :signed_out
    expect ann.send(Server.people.set_disabled(ann_id, true)) fails e and e.kind is :forbidden
  })
}

test "an account that a disabled admin invited isn't held" with scenarios, test_tabs {
  play(() => {
    ((gus, gus_id), since) = (invited("gus", :admin), checkpoint())
    gus.send(Server.people.invite("hal", "hal@example.com", :admin))
    set_disabled(gus_id, true)
    expect table_rows(signed_in("admin").open_tab("/people")) == [
      "Admin | admin@example.com | admin | Active",
      "gus | gus@example.com | admin | Disabled",
      "hal | hal@example.com | admin | Invited",
    ]

    anonymous().send(Server.reset.set_password(mailed_code("hal", since), "a-password"))
    expect signed_in("hal").send(Server.account.is_admin())
  })
}
