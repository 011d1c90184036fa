// A decision is about a coral, so it outlasts a change to its row's note or spacing.
import ./edits { Edit }
import ./joined_lines
import ./rows { Coral, RowId }

// A row that has new text, but the same tag, distance and width.
pub data Rewording { from: RowId, to: RowId }

// The two ids change places, so that no two rows' decisions are ever merged.
pub fn Rewording.follow(self, id: RowId) -> RowId {
  if id == @from { @to } else if id == @to { @from } else { id }
}

// Finds which of the `decided` rows have been reworded, going by their new ids. If there's any
// doubt which row became which, neither is followed.
pub fn find(decided: Set<RowId>, change: Edit) -> List<Rewording> {
  (gone, come) = (only_in(change.had, change.has), only_in(change.has, change.had))
  set_aside = only_in(decided, change.has)
  set_aside.filter_map(((from, coral)) => {
    [to] = alike(come, coral) else return none
    if change.has.any(it => joined_lines.is_joined(it.text, from.text, change.had)) { return none }

    // A row may have been set aside a few keys ago, when a half-typed note looked like a unit.
    sources = alike(if alike(gone, coral).is_empty() { set_aside } else { gone }, coral)
    if sources == [from] and not decided.has(to) { Rewording { from, to } } else { none }
  })
}

// The readable rows that are among `ids` but not `others`, without their notes.
fn only_in(ids: Set<RowId>, others: Set<RowId>) -> List<(RowId, Coral)> {
  var found = List<(RowId, Coral)>()
  for id in ids {
    if not others.has(id) and rows.read_line(id.text) is :coral(coral) {
      found.push((id, Coral { ..coral, note: "" }))
    }
  }

  found
}

fn alike(among: [(RowId, Coral)], coral: Coral) -> List<RowId> {
  among.filter(it => it.1 == coral).map(it => it.0)
}
