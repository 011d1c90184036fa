// The survey that's open, which is saved in the browser, and all the ways to change it.
import storage
import extra/undo
import ./rules/board
import ./rules/doubts
import ./rules/example
import ./rules/length { Length }
import ./rules/loading
import ./rules/pairing { Link }
import ./rules/spots { Spot }
import ./rules/survey { Side, Survey, Verdict }
import ./rules/undo_steps { Input }
import ./rules/unpairing

// Undo goes back to the row that she was looking at, too.
data Snapshot { entered: Survey, picked: Spot? }

var picked: Spot? = none
var history = undo.History<Snapshot>.new(max_steps: 200)

// The latest change, if she made it in a list.
var typing: Input? = none

live store = storage.slot("survey", example.transect, area: :unsent, on.outside_change: forget())

pub live entered = loading.open(@store.value)
pub live is_unreadable = @store.is_unreadable
pub live had_contradictions = @entered.decisions != @store.value.decisions
pub live laid = board.reconcile(@entered)
pub live queue = doubts.queue(@laid)
pub live can_undo = @history.can_undo()
pub live can_redo = @history.can_redo()

// The proofs about undoing a match rely on this.
tested claim survey.are_consistent(@entered.decisions)

// What this tab saved never needs mending.
tested claim if @can_undo or @can_redo { survey.are_consistent(@store.value.decisions) }

// The row that's being looked at is the one that she picked, or else the first doubt.
pub live subject = if @picked is some(spot) { @laid.tracks.place(spot) } else { @queue.first() }

pub fn select(spot: Spot) { @picked = spot }

// A button holds the link that it was drawn with, so this and `undo_match` check that it's current.
pub fn decide(link: Link, verdict: Verdict) {
  tracks = @laid.tracks
  if not tracks.has_ends(link) { return }
  (spot, position) = @subject.map(it => (it.spot, it.position)) else return
  var changed = copy @entered
  changed.decide(tracks.decision(link, verdict))
  commit(changed)

  // Once a row is settled, she moves on to the next doubt along the tape.
  is_settled = verdict != :reopened and doubts.standing(@laid, spot) != :doubtful
  @picked = if is_settled { @queue.first_where(it => it.position >= position)?.spot } else { spot }
}

pub fn undo_match(link: Link) {
  current = @laid
  if current.pairing.links.has(link) { commit(unpairing.undo_match(@entered, current, link)) }
}

pub fn set_list(side: Side, text: Str, is_reported_paste: Bool = false) {
  if text == @entered.list(side) { return }
  var changed = copy @entered
  changed.set_list(side, text)

  input = Input { side, effect: undo_steps.effect(@entered.list(side), text, is_reported_paste) }
  if input.continues(@typing) { @store.set(changed) } else { commit(changed) }

  // The rows may have moved, so the one that was picked is let go.
  (@typing, @picked) = (input, none)
}

pub fn replace_survey(fresh: Survey) {
  commit(fresh)
  @picked = none
}

pub fn set_reversed(is_reversed: Bool) { commit(Survey { ..@entered, is_reversed }) }

pub fn set_lines_up(lines_up: Bool) { commit(Survey { ..@entered, lines_up }) }

pub fn set_tape_length(tape_length: Length?) { commit(Survey { ..@entered, tape_length }) }

fn commit(changed: Survey) {
  if changed == @entered { return }
  @history.record(snapshot())
  restore(Snapshot { entered: changed, picked: @picked })
}

pub fn step_back() {
  var state = snapshot()
  if @history.undo(edit state) { restore(state) }
}

pub fn step_forward() {
  var state = snapshot()
  if @history.redo(edit state) { restore(state) }
}

fn snapshot() -> Snapshot { Snapshot { entered: @entered, picked: @picked } }

fn restore(state: Snapshot) {
  (@picked, @typing) = (state.picked, none)
  @store.set(state.entered)
}

// Another tab has changed the survey, and an Undo here would erase its work.
fn forget() {
  @history.clear()
  (@picked, @typing) = (none, none)
}
