// The survey that's open, which is saved in the browser, and all the ways to change it.
import storage
import ./rules/board { Spot }
import ./rules/doubts
import ./rules/example
import ./rules/length { Length }
import ./rules/pairing { Link }
import ./rules/survey { Side, Survey, Verdict }

var picked: Spot? = none

live store =
  storage.slot("survey", example.transect, area: :unsent, on.outside_change: @picked = none)

pub live entered = @store.value
pub live laid = board.reconcile(@entered)
pub live queue = doubts.queue(@laid)

// The row that's being looked at is the one that she picked, or else the first doubt.
pub live subject = if @picked is some(spot) { @laid.tracks.place(spot) } else { @queue.first() }

pub fn select(spot: Spot) { @picked = spot }

pub fn decide(link: Link, verdict: Verdict) {
  (spot, position) = @subject.map(it => (it.spot, it.position)) else return
  record([@laid.tracks.decision(link, verdict)])

  // Once a row is settled, she moves on to the next doubt along the tape.
  is_settled = verdict != :reopened and doubts.standing(@laid, spot) != :doubtful
  @picked = if is_settled { @queue.first_where(it => it.position >= position)?.spot } else { spot }
}

pub fn undo_match(link: Link) { record(@laid.undoing(link)) }

fn record(decisions: [survey.Decision]) {
  var changed = copy @entered
  for decision in decisions { changed.decide(decision) }
  commit(changed)
}

pub fn set_list(side: Side, text: Str) {
  var changed = copy @entered
  changed.set_list(side, text)
  if changed != @entered { replace_survey(changed) }
}

// The rows may have moved, so the one that was picked is let go.
pub fn replace_survey(fresh: Survey) {
  @picked = none
  commit(fresh)
}

pub fn set_reversed(is_reversed: Bool) { commit(Survey { ..@entered, is_reversed }) }

pub fn set_tape_length(tape_length: Length?) { commit(Survey { ..@entered, tape_length }) }

fn commit(changed: Survey) { @store.set(changed) }
