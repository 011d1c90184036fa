// Decides which changes to a list the Undo button takes back together.
import ./difference
import ./survey { Side }

pub type Effect = adds | erases | overwrites | pastes

// One change to a list, and what it did to the text that was there.
pub data Input { side: Side, effect: Effect }

// A run of typing is one step, and so is a run of erasing, or a paste. Anything else that takes
// text out starts a new one, or Undo couldn't bring that text back.
pub fn Input.continues(self, latest: Input?) -> Bool {
  match @effect {
    :adds => latest?.side == @side and latest?.effect != :pastes
    :erases => latest == self
    :overwrites | :pastes => false
  }
}

// A paste takes two signs to recognize. The browser reports one even if it only changes a letter.
// A phone's keyboard doesn't report it, but a key only writes one letter or an indent.
pub fn effect(before: Str, after: Str, is_reported_paste: Bool) -> Effect {
  if is_reported_paste { return :pastes }
  (had, has) = (before.char_list(), after.char_list())
  changed = difference.between(had, has)
  added = has[changed.start..changed.end]
  if added.count(c => not c.is_space()) > 1 { return :pastes }
  if has.size - added.size == had.size {
    :adds
  } else if added.is_empty() {
    :erases
  } else {
    :overwrites
  }
}
