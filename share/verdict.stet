// Tells a month that was hard on everybody from a change at home.

pub table Verdict | label: Str            | headline: Str {
  in_step         | "In step"             | "You kept in step with your group"
  everybody_up    | "Up with the group"   | "It wasn't just you: your group used more too"
  everybody_down  | "Down with the group" | "A lighter month, for you and your group"
  up_at_home      | "Higher at home"      | "You used more than your group's trend explains"
  down_at_home    | "Lower at home"       | "You used less than your group's trend explains"
}

// Each change is in percent, from the month before. Less than a tenth is put down to chance.
pub fn Verdict.new(own_change: Int, group_change: Int) -> Verdict {
  require own_change >= -100 and group_change >= -100

  // A home changed by itself if it's a tenth apart from its group. If not, it moved with the group,
  // provided that the group is a tenth apart from the month before.
  spec is_at_home = are_a_tenth_apart(own_change, group_change)
  spec is_everybody = not is_at_home and are_a_tenth_apart(group_change, 0)
  claim (result is :up_at_home | :down_at_home) == is_at_home
  claim (result is :everybody_up | :everybody_down) == is_everybody

  // A home that did no worse than its group is never blamed, and one that did no better is never
  // praised.
  claim if result == :up_at_home { own_change > group_change }
  claim if result == :down_at_home { own_change < group_change }

  // Nobody is told that they moved with their group when they went the other way.
  claim if result == :everybody_up { own_change > 0 and group_change > 0 }
  claim if result == :everybody_down { own_change < 0 and group_change < 0 }

  (own, group) = (100 + own_change, 100 + group_change)
  if is_a_tenth_above(own, group) { return :up_at_home }
  if is_a_tenth_above(group, own) { return :down_at_home }
  if is_a_tenth_above(group, 100) { return :everybody_up }
  if is_a_tenth_above(100, group) { return :everybody_down }
  :in_step
}

fn is_a_tenth_above(level: Int, other: Int) -> Bool { level > other and 10 * level >= 11 * other }

// Whether two changes from the same start end at least a tenth of the lower one apart.
spec fn are_a_tenth_apart(one: Int, other: Int) -> Bool {
  (low, high) = (min(one, other), max(one, other))
  low != high and 10 * (high - low) >= 100 + low
}

expect Verdict(9, 0) == :in_step and Verdict(9, 9) == :in_step and Verdict(-9, -9) == :in_step
expect Verdict(10, 0) == :up_at_home and Verdict(0, -20) == :up_at_home
expect Verdict(-10, 0) == :down_at_home and Verdict(0, 10) == :down_at_home
expect Verdict(10, 10) == :everybody_up and Verdict(75, 60) == :everybody_up
expect Verdict(-10, -10) == :everybody_down and Verdict(-100, -100) == :everybody_down
