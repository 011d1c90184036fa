// She may paste a copy onto the start or the end of a line, and only then type the line break. The
// two rows share a line meanwhile, so one paste arrives as two edits. All that allows for this is
// here.
import ./rows { RowId }

// At the first edit, the row has to keep its decisions and not pass them to the longer line. This
// is whether `line` is `row` with another in front of it, or with one of `others` behind it.
pub fn is_joined(line: Str, row: Str, others: Set<RowId>) -> Bool {
  (line.strip_suffix(row) is some(front) and rows.read_line(front) is :coral(_))
    or (line.strip_prefix(row) is some(back) and others.any(it => it.text == back))
}

// At the second, the paste reaches farther than the line that has changed, which is the one `at`.
// If that has been split, this may know where the copies and their originals start and end.
pub fn pasted_part(before: [Str], after: [Str], at: Size) -> (Size, Size)? {
  proved require at <= after.size
  claim if result is some((start, end)) { start <= end <= after.size }

  [first, second, ..] = after[at..] else return none
  if before.get(at) != "{first}{second}"[..] { return none }
  (upper, lower) = (after[..at + 1], after[at + 1..])
  for count in 1..=min(upper.size, lower.size) {
    if upper.ends_with(lower[..count]) { return (upper.size - count, upper.size + count) }
  }

  // She pasted it onto some other row. If both halves have twins, neither is known to be new.
  if before.has(first) and before.has(second) { (0, 0) } else { none }
}

// Both halves have `come` as new rows. But if one of the lines that were `written` said the same
// twice, only its second half is a copy. It's none if `id` is no such half.
pub fn is_second_half(id: RowId, come: [RowId], written: Set<Str>) -> Bool? {
  if not written.has(id.text.repeat(2)) { return none }
  come.any(it => it.text == id.text and it.repeat < id.repeat)
}
