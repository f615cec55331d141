// The one way that a percent is rounded.

// Returns `part` as a percent of `whole`, to the nearest, with a half going up. It takes an i128,
// since a project's sums can be too large for an Int.
pub fn nearest_percent(part: i128, whole: i128) -> i128 {
  require part >= 0 and whole > 0
  claim (2 * result - 1) * whole <= 200 * part < (2 * result + 1) * whole

  // Dividing rounds down, so this is 100 * part / whole + 1/2, doubled above and below the line to
  // keep it in whole numbers.
  (200 * part + whole) / (2 * whole)
}

expect nearest_percent(0, 7) == 0 and nearest_percent(7, 7) == 100
expect nearest_percent(1, 3) == 33 and nearest_percent(2, 3) == 67
expect nearest_percent(1, 200) == 1 and nearest_percent(1, 201) == 0
