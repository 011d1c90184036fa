// A tape that was laid from the wrong end counts down where last year's counts up.
must not panic

// Turns a stretch between two marks on today's tape into the same stretch on last year's, or the
// other way around. It needs no length, and it's the only way that a mark is ever reversed.
pub fn turn(stretch: Int, is_reversed: Bool) -> Int {
  proved require stretch > Int.min_value()

  if is_reversed { -stretch } else { stretch }
}
