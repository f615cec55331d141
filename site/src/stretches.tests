import ../../share/logbook { Replacement }
import ../../share/samples { reading }

// These fall on both sides of each limit.
table Pace | daily: Int {
  idle     | 0
  low      | 10
  middling | 20
  at_limit | 60
  over     | 61
  high     | 100
  higher   | 101
  at_most  | 300
  beyond   | 301
}

type Meter = kept | replaced | replaced_unseen
type Days = Int where 1 <= it <= 40

// What a home really did from one reading to the next, and what became of its meter at the end.
data Spell { days: Days, pace: Pace, meter: Meter }
type Spells = List<Spell> where it.size <= 6

fn readings_over(spells: [Spell]) -> List<Reading> {
  var readings: List<Reading> = [reading("2026-01-01", 20_000)]
  for spell in spells {
    last = readings.last() else never
    date = last.date.plus_days(spell.days) else never
    reached = last.number + spell.days * spell.pace.daily
    readings.push(match spell.meter {
      :kept => Reading { date, number: reached }
      :replaced => Reading { date, number: 7, replacement: Replacement { old_number: reached } }
      :replaced_unseen => Reading { date, number: 7, replacement: Replacement { old_number: none } }
    })
  }

  readings
}

// The model goes by what the home really used, and never looks at a meter's number. The reading at
// `typed` ends the spell before that position, and begins the one at it.
fn spell_to_warn_of(spells: [Spell], typed: Int) -> Int? {
  var known = List<Spell>()
  for i, spell in spells {
    if i != typed - 1 and i != typed and spell.meter is not :replaced_unseen { known.push(spell) }
  }

  // Without the typed reading, its two spells are known only together, and only on one meter.
  if spells.get(typed - 1) is some(before) and spells.get(typed) is some(after) {
    if before.meter is :kept and after.meter is not :replaced_unseen {
      known.extend([before, after])
    }
  }

  (used, days) = (known.sum(it => it.days * it.pace.daily), known.sum(it => Int(it.days)))
  for i in [typed - 1, typed] {
    spell = spells.get(i) else continue
    rate = spell.pace.daily
    is_high = if known.is_empty() { rate > 300 } else { rate > 60 and rate * days > 5 * used }
    if is_high and spell.meter is not :replaced_unseen { return i }
  }

  none
}

test "wherever a reading falls, it's doubted just when the days on either side are too high" (
  spells: Spells,
) {
  readings = readings_over(spells)
  for i, typed in readings {
    found = meaning_of(typed, readings.filter(it => it.date != typed.date))
    if spell_to_warn_of(spells, i) is some(at) {
      stretch = Stretch(readings[at], readings[at + 1])
      used = spells[at].days * spells[at].pace.daily
      expect found
        == if at < i { :too_much_before(stretch, used) } else { :too_much_after(stretch, used) }
    } else {
      expect found is :ordinary(_, _) | :unknown
    }
  }
}
