// A household's own readings. A reading goes by its date, since a date has only one.
import calls { Edit, Seen }
import time { Date }
import server/backend { Tx, User }
import server/private_rows { Private }
import ../share/logbook { Conflict, Logbook, Reading, are_alike, is_first_among }
import ./access { OwnHome }
import ./dates { check_has_come, in_words }
import ./state { State }
import ./two_meters { keeps_each_on_its_meter, keeps_meters_apart, passes_no_reading }

// Gives the oldest first.
export query list(user: User, db: State) -> List<Reading> { access.own_logbook(db, user).readings }

export mutation add(user: User, edit db: State, edit tx: Tx, home_id: Text, reading: Reading) {
  spec was = (old db).logbook_of(home_id).readings
  claim changes_only_readings_of(home_id, old db, db)
  claim if succeeds {
    is_permutation(db.logbook_of(home_id).readings, was + [reading])
  }

  // A household's next reading is taken, if it makes sense.
  claim if (old db).lives_in(user.id, home_id)
      and (old db).homes.has(home_id)
      and state.has_come(reading.date, tx.now)
      and (if was.last() is some(latest) { logbook.can_follow(latest, reading) }) {
    succeeds
  }

  home = access.home_to_change(db, user, home_id)
  save(edit db, home, access.own_logbook(db, user).readings, [reading], tx.now)
}

// Adds all of these or none, and returns how many were new. Those that are already saved are
// skipped, so a spreadsheet can be pasted again after it has grown. A repeated row counts once.
export mutation add_many(
  user: User,
  edit db: State,
  edit tx: Tx,
  home_id: Text,
  readings: List<Reading>,
) -> Int {
  spec was = (old db).logbook_of(home_id).readings
  claim changes_only_readings_of(home_id, old db, db)
  claim if succeeds {
    is_after_pasting(readings, was, db.logbook_of(home_id).readings)
  }

  claim if succeeds { db.logbook_of(home_id).readings.size == was.size + result }

  home = access.home_to_change(db, user, home_id)
  saved = access.own_logbook(db, user).readings
  added = logbook.without_repeats(readings, saved: saved)
  check_no_date_twice(added)
  save(edit db, home, saved, added, tx.now)
  added.size
}

fn check_no_date_twice(rows: [Reading]) {
  var dates = Set<Date>()
  for row in rows {
    if not dates.add(row.date) {
      fail calls.invalid(
        "The paste has {in_words(row.date)} twice, with different readings. Keep the right one."
      )
    }
  }
}

export mutation correct(
  user: User,
  edit db: State,
  edit tx: Tx,
  home_id: Text,
  date: Date,
  change: Edit<Reading>,
) -> Reading {
  spec was = (old db).logbook_of(home_id).readings
  claim changes_only_readings_of(home_id, old db, db)
  claim if succeeds {
    is_permutation(db.logbook_of(home_id).readings, was.filter(it => it.date != date) + [result])
  }

  claim if succeeds {
    every it in was {
      if it.date == date { change.over(it) returns typed and typed == result }
    }
  }

  // A replacement that's moved leaves every other reading on its own meter's side.
  claim if succeeds and (any it in was { it.date == date and it.replacement is not none }) {
    passes_no_reading(was, date, result.date)
  }

  // No reading is moved past a replacement, whatever else is changed with its date.
  claim if succeeds {
    passes_no_reading(was.filter(it => it.replacement is not none), date, result.date)
  }

  // Unless a replacement is ticked or unticked, every reading stays on the meter that it was on.
  claim if succeeds {
    every saved in was {
      if saved.date == date and (saved.replacement is none) == (result.replacement is none) {
        keeps_each_on_its_meter(was, db.logbook_of(home_id).readings, date, result.date)
      }
    }
  }

  // Only unticking a replacement says that two meters were one.
  claim if succeeds
      and (result.replacement is not none
        or every it in was { it.date != date or it.replacement is none }) {
    keeps_meters_apart(was, db.logbook_of(home_id).readings, date)
  }

  home = access.home_to_change(db, user, home_id)
  book = access.own_logbook(db, user)
  saved = book.reading_on(date) else fail calls.not_found(reading_is_gone)
  corrected = change.over(saved)
  if book.has_replacement_between(date, corrected.date) {
    fail calls.invalid(
      "That's past a replacement, so the reading would land on another meter. If you mean that, delete it and add it again."
    )
  }

  if saved.replacement is not none and book.has_reading_between(date, corrected.date) {
    fail calls.invalid(
      "A replacement can't move past another reading, which would end up on the wrong meter."
    )
  }

  save(edit db, home, book.all_but(date), [corrected], tx.now)

  spec now = db.logbook_of(home_id)
  proof logbook.a_date_has_one_reading(book)
  proof two_meters.added_date_was_free(now, book.all_but(date), corrected)
  prove if saved.replacement is not none { passes_no_reading(book.readings, date, corrected.date) }
  prove if saved.replacement is none or corrected.replacement is not none {
    keeps_meters_apart(book.readings, now.readings, date)
  } by {
    two_meters.moving_keeps_meters_apart(book, now, saved, corrected)
  }

  prove if (saved.replacement is none) == (corrected.replacement is none) {
    keeps_each_on_its_meter(book.readings, now.readings, date, corrected.date)
  } by {
    two_meters.moving_keeps_each_on_its_meter(book, now, saved, corrected)
  }

  corrected
}

export mutation delete(
  user: User,
  edit db: State,
  edit tx: Tx,
  home_id: Text,
  seen: Seen<Reading>,
) {
  spec was = (old db).logbook_of(home_id).readings
  claim changes_only_readings_of(home_id, old db, db)
  claim if succeeds {
    is_permutation(db.logbook_of(home_id).readings, was.filter(it => it.date != seen.value.date))
  }

  claim if succeeds {
    keeps_meters_apart(was, db.logbook_of(home_id).readings, seen.value.date)
  }

  home = access.home_to_change(db, user, home_id)
  book = access.own_logbook(db, user)
  saved = book.reading_on(seen.value.date) else fail calls.not_found(reading_is_gone)
  seen.check_unchanged(saved)
  if book.separates_meters(saved) {
    fail calls.invalid(
      "That reading keeps two meters apart. If yours wasn't replaced, edit it to say so first."
    )
  }

  save(edit db, home, book.all_but(saved.date), [], tx.now)
  proof two_meters.deleting_keeps_meters_apart(book, db.logbook_of(home_id), saved)
}

// No other home's readings change, and nothing is copied to a table that outsiders can see.
spec fn changes_only_readings_of(home_id: Str, before: State, after: State) -> Bool {
  identical(after, State { ..before, logbooks: after.logbooks })
    and after.logbooks.differs_only_at(before.logbooks, home_id)
}

// What was saved is kept, notes and all. What was pasted is there, and nothing else is new. Of rows
// that are the same but for their notes, it's the first that's added.
spec fn is_after_pasting(pasted: [Reading], before: [Reading], after: [Reading]) -> Bool {
  (every it in before { after.has(it) })
    and (every it in after { before.has(it) or is_first_among(pasted, it) })
    and every row in pasted {
      any it in after { are_alike(it, row) }
    }
}

const reading_is_gone = "That reading has been deleted, or moved to another date."

// Makes these the home's readings, or says why they can't be. A reading that's kept may be ahead of
// the clock, if that has been set back.
fn save(edit db: State, home: OwnHome, kept: [Reading], added: [Reading], now: Moment) {
  spec all = kept + added
  spec is_in_order = every i in 1..all.size { logbook.can_follow(all[i - 1], all[i]) }
  claim changes_only_readings_of(home.id, old db, db)
  claim if succeeds { is_permutation(db.logbook_of(home.id).readings, all) }
  claim if is_in_order and added.all(it => state.has_come(it.date, now)) { succeeds }

  for reading in added { check_has_come(reading.date, now) }
  book = Logbook(kept + added) catch conflict { fail calls.invalid(explain(conflict)) }
  db.logbooks.put(home.id, Private(home.id, book))
}

fn explain(conflict: Conflict) -> Text {
  Conflict { earlier, later } = conflict
  if earlier.date == later.date {
    return "There's already a reading for {in_words(later.date)}."
  }

  lower = later.replacement?.old_number else later.number
  drop = "from {earlier.number} on {in_words(earlier.date)} to {lower} on {in_words(later.date)}"
  if later.replacement is none {
    "The meter would go backward, {drop}. Check the numbers, or note that it was replaced."
  } else {
    "The old meter would go backward, {drop}. Check the numbers."
  }
}
