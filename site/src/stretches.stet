// The stretches of time from each reading to the next, and what they say of a number that's typed.
import time { Date }
import ../../share/logbook { Reading, used_between }

// `used` is none if the stretch ends at a replacement, and nobody saw the old meter's last number.
pub data Stretch { key from: Date, to: Date, used: Int? }

pub fn Stretch.new(earlier: Reading, later: Reading) -> Stretch {
  Stretch { from: earlier.date, to: later.date, used: used_between(earlier, later) }
}

pub fn Stretch.days(self) -> Int { time.days_between(@from, @to) }

pub fn stretches_of(readings: [Reading]) -> List<Stretch> {
  List.filled_by(max(readings.size - 1, 0), i => Stretch(readings[i], readings[i + 1]))
}

// A home can use several times as much in winter as in summer, so only a larger jump is doubted.
const doubtful_factor = 5
const ordinary_daily_kwh = 60

// What a reading that's being typed would mean. Each `used` is its stretch's kWh.
pub type Meaning =
  | below(previous: Reading)
  | too_much_before(stretch: Stretch, used: Int)
  | too_much_after(stretch: Stretch, used: Int)
  | ordinary(before: Stretch, used: Int)
  | unknown

// Gives the first that applies.
pub fn meaning_of(typed: Reading, others: [Reading]) -> Meaning {
  previous = others.last_where(other => other.date < typed.date)
  if previous is some(last) and Stretch(last, typed).runs_backward() { return :below(last) }

  before = previous.map(it => Stretch(it, typed))
  after = others.first_where(other => other.date > typed.date).map(it => Stretch(typed, it))
  history = known_stretches(others, typed)
  if before is some(stretch) and stretch.doubtful_use(history) is some(used) {
    return :too_much_before(stretch, used)
  }

  if after is some(stretch) and stretch.doubtful_use(history) is some(used) {
    return :too_much_after(stretch, used)
  }

  if before is some(stretch) and stretch.used is some(used) { return :ordinary(stretch, used) }
  :unknown
}

// The stretches that the home's average is taken from. The other readings don't show a replacement
// that's being typed, so the stretch across it is left out. Nor do they show one that has just been
// unticked or moved, after which the meter can seem to run backward.
fn known_stretches(others: [Reading], typed: Reading) -> List<Stretch> {
  stretches_of(others).filter(
    it => it.used is not none and not it.spans_replacement(typed) and not it.runs_backward()
  )
}

fn Stretch.spans_replacement(self, typed: Reading) -> Bool {
  typed.replacement is not none and @from < typed.date < @to
}

fn Stretch.runs_backward(self) -> Bool { @used is some(used) and used < 0 }

// Gives this stretch's use, if that's so high that a number at one end is probably mistyped.
fn Stretch.doubtful_use(self, history: [Stretch]) -> Int? {
  used = try @used
  (usual_units, usual_days) = (history.sum(it => it.used else 0), history.sum(it => it.days()))
  is_doubtful = if history.is_empty() {
    used > doubtful_factor * ordinary_daily_kwh * @days()
  } else {
    used > ordinary_daily_kwh * @days()
      and used * usual_days > doubtful_factor * usual_units * @days()
  }

  if is_doubtful { used } else { none }
}
