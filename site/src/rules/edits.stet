// What an edit does to a list's rows. Identical rows are told apart by counting from the top, so
// adding or changing one renumbers those below it.
import ./difference
import ./rows { RowId }

// The rows that the list `had` go by their new ids, so they can be compared with those that it
// `has`. Both are in the list's order.
pub type Edit {
  lines: Lines,
  pub readonly had: Set<RowId>,
  pub readonly has: Set<RowId>,
  pub readonly only_adds_rows: Bool,
}

// The lines down to the end of an edit, `before` and `after` it, and the untouched ones `below`.
data Lines { before: List<Str>, after: List<Str>, below: List<Str> }

// If one of several identical lines that are side by side has come or gone, it's taken to be the
// last.
pub fn Edit.new(old_list: Str, new_list: Str) -> Edit {
  (before, after) = (old_list.lines(), new_list.lines())
  end = difference.between(before, after).end
  below = after[end..]
  lines = Lines { before: before[..before.size - below.size], after: after[..end], below }
  had = Set.of(rows.read_rows(old_list).map(row => lines.new_id(row.id)))
  has = Set.of(rows.read_rows(new_list).map(row => row.id))
  Edit { lines, had, has, only_adds_rows: has.size > had.size and had.all(id => has.has(id)) }
}

// The id of a row that's been edited away goes after the copies that are left, where no row has it.
// It comes back from there if the row does.
pub fn Edit.follow(self, id: RowId) -> RowId { @lines.new_id(id) }

fn Lines.new_id(self, id: RowId) -> RowId {
  had = @before.count(line => line == id.text)
  has = @after.count(line => line == id.text)
  below = @below.count(line => line == id.text)
  RowId { ..id, repeat: renumber(id.repeat, had, has, below) }
}

// There were `had` copies down to the end of the edit, and now there are `has`.
fn renumber(repeat: Size, had: Size, has: Size, below: Size) -> Size {
  proved require max(had, has) + below <= Size.largest()

  // A copy that's below the edit keeps its place among those, and one that's gone names no row.
  claim if had <= repeat < had + below { result - has == repeat - had }
  claim if has <= repeat < had { result >= has + below }

  if repeat < min(had, has) or repeat >= max(had, has) + below { return repeat }
  if repeat < had { return repeat + below }
  if repeat < had + below { repeat - had + has } else { repeat - below }
}

pub proof fn ids_stay_apart(change: Edit, a: RowId, b: RowId) {
  claim (change.follow(a) == change.follow(b)) == (a == b)
}
