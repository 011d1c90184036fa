// Follows a row through an edit to its list. Identical rows are told apart by counting from the
// top, so adding or changing one renumbers those below it. Their decisions have to go with them.
import ./difference
import ./rows { Coral, RowId }

// The lines down to the end of an edit, `before` and `after` it, and the untouched ones `below`.
pub type Edit { before: List<Str>, after: List<Str>, below: List<Str> }

// If one of several identical lines that are side by side has come or gone, it's taken to be the
// last.
pub fn Edit.new(old_list: Str, new_list: Str) -> Edit {
  before = old_list.lines()
  after = new_list.lines()
  end = difference.between(before, after).end
  below = after[end..]
  Edit { before: before[..before.size - below.size], after: after[..end], below }
}

// The id of a row that's been edited away goes after the copies that are left, where no row has it.
// It comes back from there if the row does.
pub fn Edit.follow(self, id: RowId) -> RowId {
  had = @before.count(line => line == id.text)
  has = @after.count(line => line == id.text)
  below = @below.count(line => line == id.text)
  RowId { ..id, repeat: renumber(id.repeat, had, has, below) }
}

// There were `had` copies down to the end of the edit, and now there are `has`.
fn renumber(repeat: Size, had: Size, has: Size, below: Size) -> Size {
  proved require max(had, has) + below <= Size.largest()

  // A copy that's below the edit keeps its place among those, and one that's gone names no row.
  claim if had <= repeat < had + below { result - has == repeat - had }
  claim if has <= repeat < had { result >= has + below }

  if repeat < min(had, has) or repeat >= max(had, has) + below { return repeat }
  if repeat < had { return repeat + below }
  if repeat < had + below { repeat - had + has } else { repeat - below }
}

pub proof fn ids_stay_apart(change: Edit, a: RowId, b: RowId) {
  claim (change.follow(a) == change.follow(b)) == (a == b)
}

// A row that has new text, but the same tag, distance and width.
pub data Rewording { from: RowId, to: RowId }

// The two ids change places, so that no two rows' decisions are ever merged.
pub fn Rewording.follow(self, id: RowId) -> RowId {
  if id == @from { @to } else if id == @to { @from } else { id }
}

// Finds which of the `decided` rows have been reworded. Their ids, and those of the rows `before`,
// have already followed the edit. If there's any doubt which row became which, neither is followed.
pub fn rewordings(decided: Set<RowId>, before: Set<RowId>, after: Set<RowId>) -> List<Rewording> {
  (gone, come) = (only_in(before, after), only_in(after, before))
  set_aside = only_in(decided, after)
  set_aside.filter_map(((from, coral)) => {
    [to] = alike(come, coral) else return none
    if after.any(it => is_joined_to_another(it.text, from.text, before)) { return none }

    // A row may have been set aside a few keys ago, when a half-typed note looked like a unit.
    sources = alike(if alike(gone, coral).is_empty() { set_aside } else { gone }, coral)
    if sources == [from] and not decided.has(to) { Rewording { from, to } } else { none }
  })
}

// Whether `line` is `row` with another in front of it, or with a copy of one of `others` behind it.
// That's no note, and the row comes back once she types the line break.
fn is_joined_to_another(line: Str, row: Str, others: Set<RowId>) -> Bool {
  (line.strip_suffix(row) is some(front) and rows.read_line(front) is :coral(_))
    or (line.strip_prefix(row) is some(back) and others.any(it => it.text == back))
}

// The readable rows that are among `ids` but not `others`, without their notes.
fn only_in(ids: Set<RowId>, others: Set<RowId>) -> List<(RowId, Coral)> {
  var found = List<(RowId, Coral)>()
  for id in ids {
    if not others.has(id) and rows.read_line(id.text) is :coral(coral) {
      found.push((id, Coral { ..coral, note: "" }))
    }
  }

  found
}

fn alike(among: [(RowId, Coral)], coral: Coral) -> List<RowId> {
  among.filter(it => it.1 == coral).map(it => it.0)
}
