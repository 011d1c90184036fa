// Undo and Redo, as buttons and as keys.
import icons { Icon }
import widgets/shortcuts { Command }
import ../session

pub type Step = back | forward

pub const all = [
  Command { id: Step.back, label: "Undo", keys: "mod+z" },
  Command { id: Step.forward, label: "Redo", keys: "mod+shift+z" },
]

pub fn run(step: Step) {
  if step == :back { session.step_back() } else { session.step_forward() }
}

// For a list, since the shortcuts leave these keys to a text field. There Ctrl+Y redoes too.
pub fn step_of(key: KeyEvent) -> Step? {
  keys = try shortcuts.keys_of(key)
  if key.ctrl and keys == "mod+y" { return :forward }
  all.first_where(it => it.keys == keys)?.id
}

pub view HistoryButtons() {
  <button class="ghost" disabled={not session.can_undo} on.click={run(:back)}>
    <Icon name={icons.undo_2}/>"Undo"
  </button>
  <button class="ghost" disabled={not session.can_redo} on.click={run(:forward)}>
    <Icon name={icons.redo_2}/>"Redo"
  </button>
}
