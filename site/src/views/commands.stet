// Undo and Redo, as buttons and as keys.
import icons { Icon }
import widgets/shortcuts { Command }
import ../session

pub type Step = back | forward

pub const all = [
  Command { id: Step.back, label: "Undo", keys: "mod+z" },
  Command { id: Step.forward, label: "Redo", keys: "mod+shift+z" },
]

pub fn run(step: Step) {
  if step == :back { session.step_back() } else { session.step_forward() }
}

pub view HistoryButtons() {
  <button class="ghost" disabled={not session.can_undo} on.click={run(:back)}>
    <Icon name={icons.undo_2}/>"Undo"
  </button>
  <button class="ghost" disabled={not session.can_redo} on.click={run(:forward)}>
    <Icon name={icons.redo_2}/>"Redo"
  </button>
}
