// Undo and Redo, by button and by key.
import icons { Icon }
import widgets/shortcuts { Command }
import ../ledger

type Step = back | forward

var listener = shortcuts.Listener()

pub fn hear_key(event: KeyEvent) {
  commands = [
    Command { id: Step.back, label: "Undo", keys: "mod+z" },
    Command { id: Step.forward, label: "Redo", keys: "mod+shift+z" },
  ]

  match @listener.press(event, commands) else return {
    :back => ledger.step_back()
    :forward => ledger.step_forward()
  }
}

pub view UndoButtons() {
  <button
    class="ghost icon"
    aria-label="Undo"
    data-tip="Undo"
    disabled={not ledger.can_undo}
    on.click={ledger.step_back()}
  >
    <Icon name={icons.undo_2}/>
  </button>
  <button
    class="ghost icon"
    aria-label="Redo"
    data-tip="Redo"
    disabled={not ledger.can_redo}
    on.click={ledger.step_forward()}
  >
    <Icon name={icons.redo_2}/>
  </button>
}
