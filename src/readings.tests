import tasks
import server/saved_state
import server/scenarios { anonymous, kill, move_clock, start }
import ../share/samples { day, reading, replaced }
import ./helpers/accounts { signed_in }
import ./helpers/households {
  Neighbor, delete_reading, enter, gas_townhouse, mend, neighbor, numbers_of,
}
import ./homes
import ./main { play }

test "a reading that can't be right is refused, with the reason" with scenarios {
  play(() => {
    ann = neighbor("ann")
    enter(ann, [reading("2027-02-10", 500), reading("2027-01-10", 200)])
    expect enter(ann, [reading("2027-03-02", 900)]) fails e
      and e.message == "March 2, 2027 hasn't come yet."
    expect enter(ann, [reading("2027-02-10", 500)]) fails e
      and e.message == "There's already a reading for February 10, 2027."
    expect enter(ann, [reading("2027-02-20", 499)]) fails e
      and e.message.contains("from 500 on February 10, 2027 to 499 on February 20, 2027")
    expect enter(ann, [reading("2027-01-20", 501)]) fails e
      and e.message.contains("from 501 on January 20, 2027 to 500 on February 10, 2027")
    expect enter(ann, [replaced("2027-02-20", 450, 0)]) fails e
      and e.message.starts_with(
        "The old meter would go backward, from 500 on February 10, 2027 to 450"
      )
    expect numbers_of(ann) == [200, 500]
  })
}

test "a replacement isn't deleted or moved so that two meters get mixed" with scenarios {
  play(() => {
    (ann, swap) = (neighbor("ann"), replaced("2027-01-20", 300, 7000))
    enter(ann, [reading("2027-01-10", 200), swap, reading("2027-02-10", 7200)])
    expect delete_reading(ann, swap) fails e
      and e.message.starts_with("That reading keeps two meters apart.")

    expect mend(ann, swap, replaced("2027-02-11", none, 7000)) fails e
      and e.message.starts_with("A replacement can't move past another reading")
    nearby = Edit.of(swap, replaced("2027-01-22", 300, 7000))
    expect ann.client.send(Server.readings.correct(ann.home_id, swap.date, nearby)).date
      == day("2027-01-22")
  })
}

test "a replacement can be deleted once it's unticked, or if it's first or last" with scenarios {
  play(() => {
    (ann, swap) = (neighbor("ann"), replaced("2027-01-20", 300, 7000))
    (earlier, later) = (reading("2027-01-10", 200), reading("2027-02-10", 7200))
    (one, other) = each((earlier, later), (later, earlier))
    enter(ann, [swap, one])
    delete_reading(ann, swap)

    enter(ann, [swap, other])
    plain = Reading { ..swap, replacement: none }
    mend(ann, swap, plain)
    delete_reading(ann, plain)
    expect numbers_of(ann) == [200, 7200]
  })
}

test "a reading that belongs past a replacement can be deleted and added again" with scenarios {
  play(() => {
    (ann, mistyped) = (neighbor("ann"), reading("2026-02-10", 90))
    enter(ann, [mistyped, replaced("2027-01-20", 300, 5)])
    delete_reading(ann, mistyped)
    enter(ann, [reading("2027-02-10", 90)])
    expect numbers_of(ann) == [5, 90]
  })
}

test "a mistyped date doesn't put a reading on another meter" with scenarios {
  play(() => {
    ann = neighbor("ann")
    (on_old, on_new) = (reading("2025-12-10", 40100), reading("2026-01-01", 180))
    entries = [reading("2025-11-01", 39500), on_old, replaced("2025-12-20", 40250, 0), on_new]
    enter(ann, entries)
    (saved, mistyped) = each((on_old, "2026-02-10"), (on_new, "2025-10-01"))
    expect mend(ann, saved, reading(mistyped, saved.number)) fails e
      and e.message
        == "That's past a replacement, so the reading would land on another meter. If you mean that, delete it and add it again."
    expect ann.client.send(Server.readings.list()) == entries

    mend(ann, on_old, reading("2025-12-12", 40100))
    expect ann.client.send(Server.readings.list())[1] == reading("2025-12-12", 40100)
  })
}

test "a screen that's out of date can't overwrite or delete a corrected reading" with scenarios {
  play(() => {
    (ann, first) = (neighbor("ann"), reading("2027-01-10", 200))
    enter(ann, [first])
    mend(ann, first, reading("2027-01-10", 210))
    expect mend(ann, first, reading("2027-01-10", 220)) fails e and e.code == "changed_elsewhere"
    expect delete_reading(ann, first) fails e and e.code == "changed_elsewhere"
    expect numbers_of(ann) == [210]
  })
}

test "no outsider adds, corrects or deletes a home's reading" with scenarios {
  play(() => {
    (ann, first) = (neighbor("ann"), reading("2027-01-10", 200))
    enter(ann, [first])
    second = reading("2027-01-11", 210)
    for client in [neighbor("bo").client, signed_in("admin")] {
      outsider = Neighbor { client, home_id: ann.home_id }
      expect enter(outsider, [second]) fails e and e.kind is :not_found
      expect mend(outsider, first, second) fails e and e.kind is :not_found
      expect delete_reading(outsider, first) fails e and e.kind is :not_found
    }

    expect anonymous().send(Server.readings.list()) fails e and e.kind is :signed_out
    expect numbers_of(ann) == [200]
  })
}

test "of readings that are sent at once and contradict each other, one is kept" with scenarios {
  play(() => {
    simulate(only: [], () => {
      ann = neighbor("ann")
      rivals = [reading("2027-01-10", 300), reading("2027-01-11", 200), reading("2027-01-12", 100)]
      replies = tasks.map_index(
        rivals.size,
        i => ann.client.post_call(Server.readings.add(ann.home_id, rivals[i])),
      )
      expect replies.count(reply => reply.status() == 200) == 1 and numbers_of(ann).size == 1
    })
  })
}

test "a reading is saved once, even if the server crashes or its disk fails" with scenarios {
  set_time_limit(5m)
  play(() => {
    ann = neighbor("ann")
    same_call = ann.client.with_header("idempotency-key", "first-reading")
    adding = Server.readings.add(ann.home_id, reading("2027-01-10", 200))
    _ = simulate(() => same_call.post_call(adding))
    same_call.send(adding)
    kill()
    start([])
    expect numbers_of(ann) == [200]
  })
}

test "readings that were saved while the server's clock was ahead can be deleted" with scenarios {
  play(() => {
    (ann, misdated) = (neighbor("ann"), [reading("2027-02-28", 300), reading("2027-03-01", 310)])
    enter(ann, misdated)
    move_clock(-72h)
    enter(ann, [reading("2027-02-25", 200)])
    for entry in misdated { delete_reading(ann, entry) }
    expect numbers_of(ann) == [200]
  })
}

// With few dates and numbers, the steps often collide. A scene starts on the last of these days.
type DayIndex = Int where 0 <= it <= 4
type SmallNumber = Int where 0 <= it <= 2
type MeterEvent = kept | swapped(old_number: SmallNumber) | swapped_unseen
data Entry { day: DayIndex, number: SmallNumber, event: MeterEvent }

fn Entry.reading(self) -> Reading {
  date = ["2027-02-25", "2027-02-26", "2027-02-27", "2027-02-28", "2027-03-01"][@day]
  match @event {
    :kept => reading(date, @number)
    :swapped(old_number) => replaced(date, old_number, @number)
    :swapped_unseen => replaced(date, none, @number)
  }
}

fn make_sense(entries: [Entry]) -> Bool {
  sorted = entries.sorted_by(it => it.day)
  for i in 1..sorted.size {
    (earlier, later) = (sorted[i - 1], sorted[i])
    if earlier.day == later.day { return false }
    if later.event is :kept and later.number < earlier.number { return false }
    if later.event is :swapped(last) and last < earlier.number { return false }
  }

  true
}

// `which` picks one of the saved readings.
type Request = add(Entry) | paste(Entry, Entry) | correct(which: u8, to: Entry) | delete(which: u8)

// Gives the readings after this request, or none if NOTES.md has it refused.
fn modeled(saved: [Entry], request: Request, today: DayIndex) -> List<Entry>? {
  var kept = saved.list(), added = List<Entry>()
  match request {
    :add(entry) => added.push(entry)
    :paste(one, other) => added = Set.of([one, other]).into_list().filter(it => not saved.has(it))
    :correct(which, entry) => {
      was = kept.remove(which % saved.size)
      passed = kept.filter(it => (it.day < was.day) != (it.day < entry.day))
      if passed.any(it => it.event is not :kept or was.event is not :kept) { return none }
      added.push(entry)
    }
    :delete(which) => {
      position = which % saved.size
      if kept.remove(position).event is not :kept and 0 < position < saved.size - 1 { return none }
    }
  }

  if added.any(it => it.day > today) or not make_sense(kept + added) { return none }
  (kept + added).sorted_by(it => it.day)
}

fn post(resident: Neighbor, saved: [Entry], request: Request) -> scenarios.Reply {
  Neighbor { client, home_id } = resident
  match request {
    :add(entry) => client.post_call(Server.readings.add(home_id, entry.reading()))
    :paste(one, other) => {
      client.post_call(Server.readings.add_many(home_id, [one.reading(), other.reading()]))
    }
    :correct(which, entry) => {
      was = saved[which % saved.size].reading()
      client.post_call(Server.readings.correct(home_id, was.date, Edit.of(was, entry.reading())))
    }
    :delete(which) => {
      was = saved[which % saved.size].reading()
      client.post_call(Server.readings.delete(home_id, Seen.of(was)))
    }
  }
}

type DatedRequests = List<(DayIndex, Request)> where it.size <= 20

test "just the fair changes are taken, wherever the clock goes" (requests: DatedRequests)
    with scenarios {
  play(() => {
    ann = neighbor("ann")
    var saved = List<Entry>(), clock_day = 4
    for (today, request) in requests {
      if saved.is_empty() and request is :correct(_, _) | :delete(_) { continue }
      move_clock(24h * (today - clock_day))
      clock_day = today

      expected = modeled(saved, request, today)
      expect post(ann, saved, request).status() == if expected is none { 400 } else { 200 }
      if expected is some(entries) { saved = entries }
      expect ann.client.send(Server.readings.list()) == saved.map(it => it.reading())
    }
  })
}

// Each row is one of three entries, so most pastes repeat one.
type Pick = Int where 0 <= it <= 2
type Picks = List<Pick> where it.size <= 6

// This calls the exports with no server, so that it can try thousands of pastes.
test "a paste adds the first of each new row, or is refused for a reason that's true" (
  saved: Entry?,
  entries: (Entry, Entry, Entry),
  picks: Picks,
) {
  ann = backend.fake_user("ann")
  var db = State {}, tx = saved_state.fake_tx(ann.id, day("2027-03-01").start_of_day())
  home_id = homes.set_up(ann, edit db, edit tx, gas_townhouse("Elm"))
  kept = [saved].filter_map(it => it)
  for entry in kept { add(ann, edit db, edit tx, home_id, entry.reading()) }

  var rows = List<Reading>(), added = List<Entry>(), expected = list(ann, db)
  for i, pick in picks {
    entry = [entries.0, entries.1, entries.2][pick]
    rows.push(Reading { ..entry.reading(), note: "Row {i}" })
    if kept.has(entry) or added.has(entry) { continue }
    added.push(entry)
    expected.push(rows[i])
  }

  if make_sense(kept + added) {
    expect add_many(ann, edit db, edit tx, home_id, rows) == added.size
    expect list(ann, db) == expected.sorted_by(it => it.date)
  } else {
    expect add_many(ann, edit db, edit tx, home_id, rows) fails calls.CallError { message, .. }
      and is_true_reason(message, kept, added)
    expect list(ann, db) == kept.map(it => it.reading())
  }
}

fn is_true_reason(message: Str, kept: [Entry], added: [Entry]) -> Bool {
  twice = added.filter(one => added.count(it => it.day == one.day) > 1)
  if not twice.is_empty() {
    return twice.any(it => message.starts_with("The paste has {in_words(it.reading().date)} twice"))
  }

  taken = kept.filter(one => added.any(it => it.day == one.day))
  message.contains("meter would go backward")
    or taken.any(it => message == "There's already a reading for {in_words(it.reading().date)}.")
}
