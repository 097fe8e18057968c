// Undo and Redo, by button and by key.
import icons { Icon }
import widgets/shortcuts { Command }
import ../ledger { Step }

var listener = shortcuts.Listener()

pub fn hear_key(event: KeyEvent) {
  commands = [
    Command { id: Step.undo, label: "Undo", keys: "mod+z" },
    Command { id: Step.redo, label: "Redo", keys: "mod+shift+z" },
  ]

  if @listener.press(event, commands) is some(step) { ledger.take_step(step) }
}

pub view UndoButtons() {
  <button
    class="ghost icon"
    aria-label="Undo"
    data-tip="Undo"
    disabled={not ledger.can_undo}
    on.click={ledger.take_step(:undo)}
  >
    <Icon name={icons.undo_2}/>
  </button>
  <button
    class="ghost icon"
    aria-label="Redo"
    data-tip="Redo"
    disabled={not ledger.can_redo}
    on.click={ledger.take_step(:redo)}
  >
    <Icon name={icons.redo_2}/>
  </button>
}
