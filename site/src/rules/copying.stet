// Keeps a decision with its row when she pastes a copy beside it. The text doesn't show which line
// is the copy, so that's taken to be whichever she then changes.
import ./difference
import ./edits { Edit }
import ./joined_lines
import ./rows { RowId }

// A decision's row and those that say the same. The `originals` go from the top, and were there
// when she made it. The `copies` have come since, but any of them may really be an original.
pub data Twins { originals: List<RowId>, copies: List<RowId> }

pub fn Twins.follow(self, change: Edit) -> Twins {
  Twins {
    originals: @originals.map(id => change.follow(id)),
    copies: @copies.map(id => change.follow(id)),
  }
}

// Which of the rows that are `present` is the one that was taken to be `row`.
pub fn Twins.heir(self, row: RowId, present: Set<RowId>) -> RowId {
  place = @originals.find(row) else return row
  @among(present).originals.get(place) else row
}

// If an original has been changed, it was a copy after all, and one that's unchanged stands in. It
// stays among the copies, in case she changes it back.
fn Twins.among(self, present: Set<RowId>) -> Twins {
  all = @originals + @copies
  left = all.filter(id => present.has(id))
  if left.size < @originals.size { return self }
  originals = left[..@originals.size].sorted_by(id => id.repeat)
  Twins { originals, copies: all.filter(id => not originals.has(id)) }
}

// A decision's twins after an edit, given its row and the twins that it had.
pub fn twins_after(change: Edit, paste: Paste?, row: RowId, earlier: Twins?) -> Twins? {
  var twins = earlier?.among(change.has) else Twins { originals: [row], copies: [] }

  // A line that's added isn't an old one that she has changed back.
  if change.only_adds_rows {
    twins.originals.retain(id => change.had.has(id))
    twins.copies.retain(id => change.had.has(id))
  }

  if not twins.originals.has(row) { return none }
  if paste is some(pasted) { twins.add(pasted, row) }
  if twins.copies.is_empty() { none } else { twins }
}

// Adds the rows that say the same as `row`, if the paste went beside it or one of its twins.
fn Twins.add(edit self, paste: Paste, row: RowId) {
  known = @originals + @copies
  if not known.any(id => paste.unsure.has(id)) { return }
  for id in paste.unsure {
    if id.text != row.text or known.has(id) { continue }
    if paste.copies.has(id) { @copies.push(id) } else { @originals.push(id) }
  }

  @originals.sort_by(id => id.repeat)
}

// An edit has added these `copies`, and may have put them anywhere among the rows that are
// `unsure`.
pub type Paste { unsure: Set<RowId>, copies: Set<RowId> }

// It's none if the edit added no copy of a row, as most don't.
pub fn find_paste(change: Edit) -> Paste? {
  if change.has.all(id => id.repeat == 0) { return none }
  (before, after) = (change.had.keys(), change.has.keys())
  (old_lines, new_lines) = (before.map(id => id.text[..]), after.map(id => id.text[..]))
  (start, end) = unsure_part(old_lines, new_lines)
  come = after[start..end].filter(id => not change.had.has(id))
  written = Set.of(old_lines)
  copies =
    come.filter(id => joined_lines.is_second_half(id, come, written) else written.has(id.text))
  if copies.is_empty() { return none }
  Paste { unsure: Set.of(after[start..end]), copies: Set.of(copies) }
}

// Where a paste may have gone. A line that's new can't be told from identical ones beside it.
fn unsure_part(before: [Str], after: [Str]) -> (Size, Size) {
  changed = difference.between(before, after)
  (start, end) =
    joined_lines.pasted_part(before, after, changed.start) else (changed.earliest, changed.end)
  if after.size <= before.size or start >= end { return (start, end) }
  first = after[..start].find_last_where(line => line != after[start]) else -1
  last = after[end..].find_where(line => line != after[end - 1]) else after.size - end
  (first + 1, end + last)
}
