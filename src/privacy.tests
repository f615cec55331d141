// The proof covers the queries. These scenes cover the whole server, with its mutations and its
// sign-in. Each is played with and without a change to Ann's readings, and fails if any route then
// sends an outsider something different. access.tests does the same for adding a reading.
import calls { Edit, Seen }
import server/scenarios { TestClient, checkpoint }
import server/two_worlds
import ../share/logbook { reading, replaced }
import ./account { joined, mailed_code }
import ./groups { ListedGroup, gas_townhouses }
import ./homes { Neighbor }
import ./household { ask_in, housemate_of, id_of }
import ./main { play }
import ./middles { new_block }
import ./people
import ./reset

fn midway() -> Reading { reading("2027-01-20", 170, "Away") }

test "no outsider can tell that a reading was corrected" with scenarios {
  set_time_limit(10m)
  change = Edit.of(midway(), replaced("2027-01-22", 210, 210))
  check_hidden(
    ann => ann.client.post_call(Server.readings.correct(ann.home_id, midway().date, change))
  )
}

test "no outsider can tell that a reading was deleted" with scenarios {
  set_time_limit(10m)
  check_hidden(ann => ann.client.post_call(Server.readings.delete(ann.home_id, Seen.of(midway()))))
}

test "no outsider can tell that readings were pasted" with scenarios {
  set_time_limit(10m)
  pasted = [
    reading("2026-12-09", 0), midway(), replaced("2027-01-25", 220, 220),
    reading("2027-02-14", 4711, "Guests"),
  ]
  check_hidden(ann => ann.client.post_call(Server.readings.add_many(ann.home_id, pasted)))
}

// Ann's January is her group's middle, so the change has to leave that total as it is.
fn check_hidden(change: concurrent fn(Neighbor) -> scenarios.Reply) {
  // Once the guest accepts, they live there, and are meant to see the readings.
  accepting = "POST /_calls/household/accept"
  two_worlds.run(
    play,
    worlds => {
      block = new_block()
      ann = block.add("ann", middles.january(300))
      (bo, _) = (block.add("bo", middles.january(100)), block.add("cy", middles.january(900)))

      lodger = housemate_of(ann, "lodger")
      readings.enter(lodger, [midway()])
      ann.client.send(Server.household.remove(ann.home_id, id_of(lodger)))
      guest = joined("guest")
      ask_in(ann, "guest")

      outsiders = [lodger.client, guest, bo.client, block.organizer]
      expect worlds.secretly(owner: ann.client, outsiders: outsiders, () => change(ann)).status()
        == 200
      for outsider in outsiders { guess_the_reading(outsider, ann.home_id) }
      run_the_club(block.organizer)
      expect lodger.client.send(Server.household.accept(ann.home_id)) fails e
        and e.kind is :not_found
    },
    except: [accepting],
  )
}

// A refusal could say whether the reading is still there. The lodger entered it, and so knows it
// exactly, as the calls that two_worlds makes up wouldn't.
fn guess_the_reading(outsider: TestClient, home_id: Str) {
  guess = midway()
  _ = outsider.post_call(Server.readings.add(home_id, guess))
  _ = outsider.post_call(Server.readings.add_many(home_id, [guess]))
  _ = outsider.post_call(Server.readings.correct(home_id, guess.date, Edit.of(guess, guess)))
  _ = outsider.post_call(Server.readings.delete(home_id, Seen.of(guess)))
}

// Makes the calls for which two_worlds finds no arguments.
pub fn run_the_club(organizer: TestClient) {
  id = organizer.send(Server.groups.add(gas_townhouses))
  organizer.send(Server.groups.delete(Seen.of(ListedGroup { id, details: gas_townhouses })))

  organizer.send(Server.people.invite("ed", "ed@example.com", :resident))
  ed = organizer.send(Server.people.list()).first_where(it => it.is_invited) else never
  organizer.send(Server.people.withdraw(ed.id))

  since = checkpoint()
  organizer.send(Server.people.invite("di", "di@example.com", :resident))
  organizer.send(Server.reset.set_password(mailed_code("di", since), "a-password"))
}
