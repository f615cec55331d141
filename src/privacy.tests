// The proof covers the queries. These scenes cover the whole server, with its mutations and its
// sign-in. Each is played with and without a change to a home's readings or projects, and fails if
// any route then sends an outsider something different. access.tests does the same for adding a
// reading.
import calls { Edit, Seen }
import server/scenarios { TestClient }
import server/two_worlds
import ../share/project { Project }
import ../share/samples { anns_winters, on_firsts, reading, replaced }
import ./helpers/accounts { joined }
import ./helpers/blocks { new_block, run_the_club }
import ./helpers/households {
  Neighbor, add_project, ask_in, enter, housemate_of, project_details, user_id_of,
}
import ./main { play }
import ./projects

fn midway() -> Reading { reading("2027-01-20", 170, "Away") }

test "no outsider can tell that a reading was corrected" with scenarios {
  set_time_limit(10m)
  change = Edit.of(midway(), replaced("2027-01-22", 210, 210))
  check_hidden(
    ann => ann.client.post_call(Server.readings.correct(ann.home_id, midway().date, change))
  )
}

test "no outsider can tell that a reading was deleted" with scenarios {
  set_time_limit(10m)
  check_hidden(ann => ann.client.post_call(Server.readings.delete(ann.home_id, Seen.of(midway()))))
}

test "no outsider can tell that readings were pasted" with scenarios {
  set_time_limit(10m)
  pasted = [
    reading("2026-12-09", 0), midway(), replaced("2027-01-25", 220, 220),
    reading("2027-02-14", 4711, "Guests"),
  ]
  check_hidden(ann => ann.client.post_call(Server.readings.add_many(ann.home_id, pasted)))
}

// Ann's January is her group's middle, so the change has to leave that total as it is.
fn check_hidden(change: concurrent fn(Neighbor) -> scenarios.Reply) {
  // Once the guest accepts, they live there, and are meant to see the readings.
  accepting = "POST /_calls/household/accept"
  two_worlds.run(
    play,
    worlds => {
      block = new_block()
      ann = block.add("ann", on_firsts("2027-01", [0, 300]))
      (bo, _) = (
        block.add("bo", on_firsts("2027-01", [0, 100])),
        block.add("cy", on_firsts("2027-01", [0, 900])),
      )

      lodger = housemate_of(ann, "lodger")
      enter(lodger, [midway()])
      ann.client.send(Server.household.remove(ann.home_id, user_id_of(lodger)))
      guest = joined("guest")
      ask_in(ann, "guest")

      outsiders = [lodger.client, guest, bo.client, block.organizer]
      expect worlds.secretly(owner: ann.client, outsiders: outsiders, () => change(ann)).status()
        == 200
      for outsider in outsiders { guess_the_reading(outsider, ann.home_id) }
      run_the_club(block.organizer)
      expect lodger.client.send(Server.household.accept(ann.home_id)) fails e
        and e.kind is :not_found
    },
    except: [accepting],
  )
}

// A refusal could say whether the reading is still there. The lodger entered it, and so knows it
// exactly, as the calls that two_worlds makes up wouldn't.
fn guess_the_reading(outsider: TestClient, home_id: Str) {
  guess = midway()
  _ = outsider.post_call(Server.readings.add(home_id, guess))
  _ = outsider.post_call(Server.readings.add_many(home_id, [guess]))
  _ = outsider.post_call(Server.readings.correct(home_id, guess.date, Edit.of(guess, guess)))
  _ = outsider.post_call(Server.readings.delete(home_id, Seen.of(guess)))
}

test "no outsider can tell that a home has a project" with scenarios {
  set_time_limit(10m)
  two_worlds.run(play, worlds => {
    block = new_block()
    (ann, bo) = (block.add("ann", anns_winters()), block.add("bo", anns_winters()))
    _ = (block.add("cy", anns_winters()), block.add("flo", anns_winters()))
    lodger = housemate_of(ann, "lodger")
    ann.client.send(Server.household.remove(ann.home_id, user_id_of(lodger)))

    attic = Project { id: 1, details: project_details("Attic insulation", "2025-10-01") }
    outsiders = [lodger.client, bo.client, block.organizer]
    expect worlds
        .secretly(
          owner: ann.client,
          outsiders: outsiders,
          () => ann.client.post_call(Server.projects.add(ann.home_id, attic.details)),
        )
        .status()
      == 200

    // Bo's own project mustn't show it, by its id or by its trends.
    _ = add_project(bo, "Boiler", "2025-11-01")
    for outsider in outsiders {
      unchanged = Edit.of(attic.details, attic.details)
      _ = outsider.post_call(Server.projects.add(ann.home_id, attic.details))
      _ = outsider.post_call(Server.projects.correct(ann.home_id, attic.id, unchanged))
      _ = outsider.post_call(Server.projects.delete(ann.home_id, Seen.of(attic)))
    }

    run_the_club(block.organizer)
  })
}

// Cy's totals are the same either way, and so is which of Cy's months pass the 45 days.
test "no route tells whether one or two neighbors can be measured" with scenarios {
  set_time_limit(10m)
  two_worlds.run(play, worlds => {
    block = new_block()
    (ann, _) = (block.add("ann", anns_winters()), block.add("bo", anns_winters()))
    _ = add_project(ann, "Attic insulation", "2025-10-01")
    cy = block.add("cy", [
      reading("2024-09-15", 0), reading("2025-01-01", 1080), reading("2025-10-01", 3810),
      reading("2026-01-01", 4730),
    ])
    _ = worlds.secretly(
      owner: cy.client,
      outsiders: [ann.client, block.organizer],
      () => cy.client.post_call(Server.readings.add(cy.home_id, reading("2024-11-04", 500))),
    )
    run_the_club(block.organizer)
  })
}
