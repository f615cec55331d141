// The stretches of time from each reading to the next.
import time { Date }
import ../../share/logbook { Reading, used_between }

// `used` is none if the stretch ends at a replacement, and nobody saw the old meter's last number.
pub data Stretch { key from: Date, to: Date, used: Int? }

pub fn Stretch.new(earlier: Reading, later: Reading) -> Stretch {
  Stretch { from: earlier.date, to: later.date, used: used_between(earlier, later) }
}

pub fn Stretch.days(self) -> Int { time.days_between(@from, @to) }

pub fn stretches_of(readings: [Reading]) -> List<Stretch> {
  List.filled_by(max(readings.size - 1, 0), i => Stretch(readings[i], readings[i + 1]))
}

// A home can use several times as much in winter as in summer, so only a larger jump is doubted.
const doubtful_factor = 5
const ordinary_daily_kwh = 60

// Gives the stretch to warn of, if a reading that's being typed looks like a slip. That's the one
// before it, or else the one after.
pub fn doubtful_stretch(typed: Reading, others: [Reading]) -> Stretch? {
  before = others.last_where(other => other.date < typed.date).map(it => Stretch(it, typed))
  after = others.first_where(other => other.date > typed.date).map(it => Stretch(typed, it))
  history = stretches_of(others).filter(stretch => stretch.is_on_one_meter(typed))
  [before, after].filter_map(it => it).first_where(stretch => stretch.is_doubtful(history))
}

// The other readings don't show a replacement that's being typed, or one that has just been
// unticked or moved, after which the meter can seem to run backward.
fn Stretch.is_on_one_meter(self, typed: Reading) -> Bool {
  not (typed.replacement is not none and @from < typed.date < @to) and (@used else 0) >= 0
}

// Whether this stretch's use is so high that a number at one end is probably mistyped.
fn Stretch.is_doubtful(self, history: [Stretch]) -> Bool {
  used = @used else return false
  known = history.filter(stretch => stretch.used is not none)
  if known.is_empty() { return used > doubtful_factor * ordinary_daily_kwh * @days() }

  (usual_units, usual_days) = (known.sum(it => it.used else 0), known.sum(it => it.days()))
  used > ordinary_daily_kwh * @days()
    and used * usual_days > doubtful_factor * usual_units * @days()
}
