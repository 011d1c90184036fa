// Finds what an edit has changed, in a run of letters, lines or rows.

// The part that's new goes from `start` to `end`. Where items repeat, the same edit could have been
// made in several places. This is the last of them, and the first would start at `earliest`.
pub data Difference { earliest: Size, start: Size, end: Size }

pub fn between<T: Equal>(before: [T], after: [T]) -> Difference {
  claim result.earliest <= result.start <= result.end <= after.size

  shortest = min(before.size, after.size)
  (above, below) = (before.common_prefix(after).size, before.common_suffix(after).size)
  Difference {
    earliest: min(above, shortest - below),
    start: above,
    end: after.size - min(below, shortest - above),
  }
}
