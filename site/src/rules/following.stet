// Keeps each decision with its row through an edit to that row's list.
import ./copying
import ./edits { Edit }
import ./rewording
import ./rows { RowId }
import ./survey { Decision, Side, are_consistent }

pub fn follow(decisions: [Decision], side: Side, change: Edit) -> List<Decision> {
  claim keeps_verdicts(decisions, result)

  // The ids come first, since the other passes look them up in the new list.
  renumbered = with_new_ids(decisions, side, change)

  // A decision finds its heir by its place among the twins, so it moves before those change.
  inherited = left_with_originals(renumbered, side, change.has)
  twinned = with_new_twins(inherited, side, change)

  // A line that she rewords may be the copy, so it only takes the decisions that no twin has.
  with_rewordings(twinned, side, change)
}

// No decision comes or goes, none changes its verdict, and no two come to contradict each other.
spec fn keeps_verdicts(before: [Decision], after: [Decision]) -> Bool {
  after.map(it => it.verdict) == before.map(it => it.verdict)
    and if are_consistent(before) { are_consistent(after) } else { true }
}

fn with_new_ids(decisions: [Decision], side: Side, change: Edit) -> List<Decision> {
  claim keeps_verdicts(decisions, result)

  decisions.map(it => {
    twins = it.twins(side).map(twins => twins.follow(change))
    it.with_row(side, change.follow(it.row(side))).with_twins(side, twins)
  })
}

// Takes decisions off a line that has turned out to be the copy, unless a later one is in the way.
fn left_with_originals(
  take decisions: List<Decision>,
  side: Side,
  present: Set<RowId>,
) -> List<Decision> {
  claim keeps_verdicts(decisions, result)

  wanted = decisions.map(it => with_heir(it, side, present))
  if wanted == decisions { return decisions }
  moved = decisions.map(it => {
    to = with_heir(it, side, present)
    if wanted.count(other => to.replaces(other)) == 1 { to } else { it }
  })

  // Among three twins, one that has to stay may be in the way of the next.
  if moved.any(a => moved.any(b => a != b and a.replaces(b))) { decisions } else { moved }
}

fn with_heir(decision: Decision, side: Side, present: Set<RowId>) -> Decision {
  row = decision.row(side)
  decision.with_row(side, decision.twins(side)?.heir(row, present) else row)
}

fn with_new_twins(decisions: [Decision], side: Side, change: Edit) -> List<Decision> {
  claim keeps_verdicts(decisions, result)

  paste = copying.find_paste(change)
  decisions.map(
    it => it.with_twins(side, copying.twins_after(change, paste, it.row(side), it.twins(side)))
  )
}

fn with_rewordings(decisions: [Decision], side: Side, change: Edit) -> List<Decision> {
  claim keeps_verdicts(decisions, result)

  var followed = decisions.list()
  for reworded in rewording.find(Set.of(followed.map(it => it.row(side))), change) {
    invariant keeps_verdicts(decisions, followed)

    followed = followed.map(it => it.with_row(side, reworded.follow(it.row(side))))
  }

  followed
}
