import tasks
import server/scenarios { kill, move_clock, start }
import ./helpers/accounts { signed_in }
import ./helpers/households {
  Neighbor, add_project, change_project, delete_project, gas_townhouse, housemate_of,
  listed_projects, neighbor, project_details, user_id_of,
}
import ./homes
import ./household
import ./main { play }

test "a household adds, corrects and deletes its projects, which outlast a restart" with scenarios {
  play(() => {
    ann = neighbor("ann")
    housemate = housemate_of(ann, "al")
    (attic, freezer) =
      (add_project(ann, "Attic", "2025-10-01"), add_project(ann, "Freezer", "2025-10-01"))
    change_project(housemate, attic, "Loft", "2025-09-30")
    kill()
    start([])
    expect listed_projects(ann) == ["Loft 2025-09-30", "Freezer 2025-10-01"]
    delete_project(housemate, freezer)
    expect listed_projects(ann) == ["Loft 2025-09-30"]
      and listed_projects(housemate) == listed_projects(ann)
  })
}

test "no neighbor, organizer or removed housemate changes a project" with scenarios {
  play(() => {
    ann = neighbor("ann")
    lodger = housemate_of(ann, "lodger")
    attic = add_project(lodger, "Attic", "2025-10-01")
    ann.client.send(Server.household.remove(ann.home_id, user_id_of(lodger)))
    bo = neighbor("bo")
    _ = add_project(bo, "Attic", "2025-10-01")
    for client in [bo.client, signed_in("admin"), lodger.client] {
      outsider = Neighbor { client, home_id: ann.home_id }
      expect add_project(outsider, "Pool", "2025-10-01") fails e and e.kind is :not_found
      expect change_project(outsider, attic, "Pool", "2025-10-01") fails e and e.kind is :not_found
      expect delete_project(outsider, attic) fails e and e.kind is :not_found
    }

    expect listed_projects(ann) == ["Attic 2025-10-01"]
      and listed_projects(bo) == ["Attic 2025-10-01"]
  })
}

// The page's calls can't carry a name or a date that breaks its type.
fn status_of_adding(resident: Neighbor, name: Str, date: Str) -> Int {
  body =
    "\{\"home_id\":\"{resident.home_id}\",\"details\":\{\"name\":\"{name}\",\"date\":\"{date}\"}}"
  resident.client.post("/_calls/projects/add", body).status()
}

test "a project takes a name of 1 to 60 characters, and a date that has come" with scenarios {
  play(() => {
    ann = neighbor("ann")
    for name in ["", "  ", "é".repeat(61)] {
      expect status_of_adding(ann, name, "2025-10-01") == 400
    }

    expect status_of_adding(ann, "Attic", "1999-12-31") == 400
    expect status_of_adding(neighbor("bo"), "A", "2000-01-01") == 200

    expect add_project(ann, "Attic", "2062-01-01") fails e
      and e.message == "January 1, 2062 hasn't come yet."
    longest = add_project(ann, "é".repeat(60), "2027-03-01")
    expect change_project(ann, longest, "Attic", "2027-03-02") fails e
      and e.message == "March 2, 2027 hasn't come yet."
    expect listed_projects(ann) == ["{"é".repeat(60)} 2027-03-01"]
  })
}

test "a project that's ahead of the clock can keep its date" with scenarios {
  play(() => {
    ann = neighbor("ann")
    attic = add_project(ann, "Attic", "2027-03-01")
    move_clock(-72h)
    expect change_project(ann, attic, "Attic", "2027-02-28") fails e and e.kind is :invalid
    change_project(ann, attic, "Loft", "2027-03-01")
    _ = add_project(ann, "Freezer", "2027-02-01")
    expect listed_projects(ann) == ["Loft 2027-03-01", "Freezer 2027-02-01"]
  })
}

test "of two housemates who add a 50th project at once, one is refused" with scenarios {
  play(() => {
    ann = neighbor("ann")
    housemate = housemate_of(ann, "al")
    saved = List.filled_by(49, i => add_project(ann, "Bulb {i}", "2026-01-01"))
    refusals = tasks.map([ann, housemate], resident => {
      _ = add_project(resident, "Attic", "2026-01-01") catch e { return "{e.message}" }
      ""
    })

    expect refusals.sorted() == ["", "A home can have 50 projects. Delete one first."]
    expect listed_projects(ann).size == 50
    delete_project(ann, saved[0])
    _ = add_project(ann, "Freezer", "2026-01-01")
    expect listed_projects(ann).size == 50
  })
}

test "a stale screen doesn't undo a correction, or touch a project that was added since"
    with scenarios {
  play(() => {
    ann = neighbor("ann")
    attic = add_project(ann, "Attic", "2025-10-01")
    change_project(ann, attic, "Attic", "2025-11-01")
    expect change_project(ann, attic, "Loft", "2025-10-01") fails e
      and e.code == "changed_elsewhere"
    expect delete_project(ann, attic) fails e and e.code == "changed_elsewhere"

    delete_project(ann, Project { ..attic, details: project_details("Attic", "2025-11-01") })
    _ = add_project(ann, "Attic", "2025-10-01")
    expect change_project(ann, attic, "Loft", "2025-10-01") fails e and e.kind is :not_found
    expect delete_project(ann, attic) fails e and e.kind is :not_found
    expect listed_projects(ann) == ["Attic 2025-10-01"]
  })
}

test "projects go with their home" with scenarios {
  play(() => {
    ann = neighbor("ann")
    _ = add_project(ann, "Attic", "2025-10-01")
    ann.client.send(Server.homes.delete(ann.home_id))
    home_id = ann.client.send(Server.homes.set_up(gas_townhouse("Oak")))
    expect listed_projects(Neighbor { client: ann.client, home_id }).is_empty()
  })
}
