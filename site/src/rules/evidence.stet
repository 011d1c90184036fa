// Weighs how well a sighting fits a colony.
must not panic

import ./length { Width }
import ./tag
import ./tolerances {
  most_digit_points, most_growth_percent, most_position_points, most_shrinkage_percent,
  most_size_points, reach, tape_slack, width_slack, wrong_digit_penalty,
}

// `gap` is how far apart the two are along the tape.
pub data Evidence { tags: tag.Comparison, gap: Size, old_width: Width?, new_width: Width? }

pub spec fn Evidence.has_widths(self) -> Bool { @old_width is not none and @new_width is not none }

pub fn Evidence.score(self) -> Int {
  claim 0 <= result <= 100

  @digit_points() + @measured_points()
}

pub fn Evidence.measured_points(self) -> Int { @position_points() + @size_points() }

pub fn Evidence.digit_points(self) -> Int {
  earned = most_digit_points * @tags.count(:agrees) / @tags.digits.size
  max(0, earned - wrong_digit_penalty * @tags.count(:differs))
}

pub fn Evidence.position_points(self) -> Int { most_position_points * max(0, reach - @gap) / reach }

// The points run out when one width is half the other.
pub fn Evidence.size_points(self) -> Int {
  claim 0 <= result <= most_size_points
  claim @has_widths() or result == 0

  (some(before), some(now)) = (@old_width, @new_width) else return 0
  (smaller, larger) = (min(before, now), max(before, now))
  most_size_points * max(0, 2 * smaller - larger) / larger
}

// The points for size that a `rival` had no chance of, since it lacks a width.
pub fn Evidence.head_start_on(self, rival: Evidence) -> Int {
  if rival.old_width is none or rival.new_width is none { @size_points() } else { 0 }
}

pub fn Evidence.is_in_place(self) -> Bool { @gap <= tape_slack }

// A size that wasn't measured is never odd.
pub fn Evidence.is_likely_size(self) -> Bool {
  (some(before), some(now)) = (@old_width, @new_width) else return true
  growth = now - before
  growth.abs() <= width_slack
    or -most_shrinkage_percent * before <= 100 * growth <= most_growth_percent * before
}

// Whether the pair is worth offering. A whole tag is, wherever it turns up, since colonies get
// knocked loose. A tag with a wrong digit is only if everything else fits.
pub fn Evidence.is_possible(self) -> Bool {
  // A pair that's good enough to join is always a candidate, and so counts as a rival.
  claim if @weakness() is none or @tags.is_exact() { result }

  match @tags.count(:differs) {
    0 => @tags.is_exact() or @gap <= reach
    1 => @is_in_place() and @is_likely_size()
    else => false
  }
}

pub type Weakness = wrong_dash | wrong_digit | stray_zero | few_digits | out_of_place | odd_size

// What keeps the pair from joining by itself, even if it has no rival.
pub fn Evidence.weakness(self) -> Weakness? {
  if @tags.count(:differs) > 0 {
    return if @tags.dashes_differ { :wrong_dash } else { :wrong_digit }
  }

  if @tags.count(:stray_zero) > 0 { return :stray_zero }
  if @tags.count(:hidden) > 1 or @tags.count(:agrees) == 0 { return :few_digits }
  if not @is_in_place() { return :out_of_place }
  if not @is_likely_size() { return :odd_size }
  none
}

pub proof fn missing_width_only_costs_points(lacking: Evidence, width: Width) {
  require not lacking.has_widths()

  // It's offered, and good enough to join, just when it would be if its width hadn't changed.
  spec unchanged = Evidence { ..lacking, old_width: width, new_width: width }
  claim lacking.is_possible() == unchanged.is_possible()
  claim lacking.weakness() == unchanged.weakness() and lacking.weakness() != :odd_size
  claim lacking.score() == unchanged.score() - 20
}
