// Keeps a decision with its row when she pastes a copy beside it. The text doesn't show which line
// is the copy, so that's taken to be whichever she then changes.
import ./difference
import ./edits { Edit }
import ./rows { RowId }

// A decision's row and those that say the same. The `originals` go from the top, and were there
// when she made it. The `copies` have come since, but any of them may really be an original.
pub data Twins { originals: List<RowId>, copies: List<RowId> }

pub fn Twins.follow(self, change: Edit) -> Twins {
  Twins {
    originals: @originals.map(id => change.follow(id)),
    copies: @copies.map(id => change.follow(id)),
  }
}

// Which of the rows that are `present` is the one that was taken to be `row`.
pub fn Twins.heir(self, row: RowId, present: Set<RowId>) -> RowId {
  place = @originals.find(row) else return row
  @among(present).originals.get(place) else row
}

// If an original has been changed, it was a copy after all, and one that's unchanged stands in. It
// stays among the copies, in case she changes it back.
fn Twins.among(self, present: Set<RowId>) -> Twins {
  all = @originals + @copies
  left = all.filter(id => present.has(id))
  if left.size < @originals.size { return self }
  originals = left[..@originals.size].sorted_by(id => id.repeat)
  Twins { originals, copies: all.filter(id => not originals.has(id)) }
}

// The rows that a list `had` before an edit, and those that it `has`. The edit may have put its
// `copies` anywhere among the rows that are `unsure`.
pub type Paste {
  had: Set<RowId>,
  has: Set<RowId>,
  only_adds: Bool,
  unsure: Set<RowId>,
  copies: Set<RowId>,
}

// The ids `before` have already followed the edit.
pub fn Paste.new(before: [RowId], after: [RowId]) -> Paste {
  (had, has) = (Set.of(before), Set.of(after))
  (old_lines, new_lines) = (before.map(id => id.text[..]), after.map(id => id.text[..]))
  (start, end) = unsure_part(old_lines, new_lines)
  come = Set.of(after[start..end].filter(id => not had.has(id)))
  written = Set.of(old_lines)

  // If a line said the same twice and has been split, only its second half is a copy.
  copies = come.keys().filter(id => {
    if written.has(id.text.repeat(2)) {
      come.any(it => it.text == id.text and it.repeat < id.repeat)
    } else {
      written.has(id.text)
    }
  })

  only_adds = has.size > had.size and before.all(id => has.has(id))
  Paste { had, has, only_adds, unsure: Set.of(after[start..end]), copies: Set.of(copies) }
}

// A decision's twins after the edit, given its row and the twins that it had.
pub fn Paste.twins_of(self, row: RowId, earlier: Twins?) -> Twins? {
  var twins = earlier?.among(@has) else Twins { originals: [row], copies: [] }

  // A line that's added isn't an old one that she has changed back.
  if @only_adds {
    twins.originals.retain(id => @had.has(id))
    twins.copies.retain(id => @had.has(id))
  }

  if not twins.originals.has(row) { return none }
  known = twins.originals + twins.copies
  if not @copies.is_empty() and known.any(id => @unsure.has(id)) {
    for id in @unsure {
      if id.text != row.text or known.has(id) { continue }
      if @copies.has(id) { twins.copies.push(id) } else { twins.originals.push(id) }
    }

    twins.originals.sort_by(id => id.repeat)
  }

  if twins.copies.is_empty() { none } else { twins }
}

// Where a paste may have gone. A line that's new can't be told from identical ones beside it.
fn unsure_part(before: [Str], after: [Str]) -> (Size, Size) {
  (start, end) = changed_part(before, after)
  if after.size <= before.size or start >= end { return (start, end) }
  first = after[..start].find_last_where(line => line != after[start]) else -1
  last = after[end..].find_where(line => line != after[end - 1]) else after.size - end
  (first + 1, end + last)
}

// Covers the lines that have changed, whichever end of the list they're compared from.
fn changed_part(before: [Str], after: [Str]) -> (Size, Size) {
  claim result.0 <= result.1 <= after.size

  changed = difference.between(before, after)
  above = changed.start

  // She has pasted a copy onto the start or the end of its original, and now puts in the break.
  if after[above..] is [first, second, ..] and before.get(above) == "{first}{second}"[..] {
    (upper, lower) = (after[..above + 1], after[above + 1..])
    for count in 1..=min(upper.size, lower.size) {
      if upper.ends_with(lower[..count]) { return (upper.size - count, upper.size + count) }
    }

    // Or she pasted it onto another row. If both halves have twins, neither is known to be new.
    if before.has(first) and before.has(second) { return (0, 0) }
  }

  (changed.earliest, changed.end)
}
