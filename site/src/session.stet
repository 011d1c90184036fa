// The survey that's open, which is saved in the browser, and all the ways to change it.
import storage
import ./rules/board
import ./rules/example
import ./rules/length { Length }
import ./rules/survey { Survey }

live store = storage.slot("survey", example.transect, area: :unsent)

pub live entered = @store.value
pub live laid = board.reconcile(@entered)

pub fn set_reversed(is_reversed: Bool) { commit(Survey { ..@entered, is_reversed }) }

pub fn set_tape_length(tape_length: Length?) { commit(Survey { ..@entered, tape_length }) }

fn commit(changed: Survey) { @store.set(changed) }
