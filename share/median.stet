// The middle of three or more homes' figures.
import ./housing { least_homes }

// With an even number of values, this is halfway between the middle two, rounded up.
pub fn middle_of(values: [Int]) -> Int? {
  claim (result is none) == (values.size < 3)
  claim if result is some(middle) { is_median(middle, values) and is_halfway(middle, values) }

  if values.size < least_homes { return none }
  sorted = values.sorted()
  (low, high) = (sorted[(sorted.size - 1) / 2], sorted[sorted.size / 2])
  low + (high - low + 1) / 2
}

pub spec fn is_median(middle: Int, values: [Int]) -> Bool {
  2 * values.count(it => it < middle) <= values.size
    and 2 * values.count(it => it > middle) <= values.size
}

// Anything between the middle two values is a median, so this says which.
pub spec fn is_halfway(middle: Int, values: [Int]) -> Bool {
  sorted = values.sorted()
  half = values.size / 2
  0 <= 2 * middle - sorted[half] - sorted[values.size - 1 - half] <= 1
}

expect middle_of([]) is none
expect middle_of([100, 200]) is none
expect middle_of([9000, 100, 200]) == 200
expect middle_of([5, 5, 5, 9]) == 5
expect middle_of([400, 100, 211, 200]) == 206
expect middle_of([-10, -3, -6, 20]) == -4
