// The buttons in the header, and the keys that work anywhere on the page.
import icons { Icon }
import widgets/shortcuts { Command }
import ./address
import ./bench

type Action = undo | redo | cancel_drag

const commands: List<Command<Action>> = [
  Command { id: :undo, label: "Undo", keys: "mod+z" },
  Command { id: :redo, label: "Redo", keys: "mod+shift+z" },
  Command { id: :redo, label: "Redo", keys: "mod+y" },
  Command { id: :cancel_drag, label: "Cancel the drag", keys: "escape" },
]

var listener = shortcuts.Listener()

pub fn press_key(event: KeyEvent) {
  if @listener.press(event, commands) is some(chosen) { perform(chosen) }
}

// A text field usually keeps Undo's keys for itself, but one with nothing typed has no use for
// them.
pub fn press_key_in_idle_field(event: KeyEvent) {
  command = commands.first_where(it => it.keys == shortcuts.keys_of(event)) else return
  event.prevent_default()
  event.stop_propagation()
  perform(command.id)
}

fn perform(chosen: Action) {
  match chosen {
    :undo => bench.undo()
    :redo => bench.redo()
    :cancel_drag => bench.end_drag(:escape)
  }
}

pub view Toolbar() {
  <div class="tools">
    <button
      class="ghost icon"
      aria-label="Undo"
      data-tip="Undo"
      disabled={not bench.can_undo}
      on.click={bench.undo()}
    >
      <Icon name={icons.undo_2}/>
    </button>
    <button
      class="ghost icon"
      aria-label="Redo"
      data-tip="Redo"
      disabled={not bench.can_redo}
      on.click={bench.redo()}
    >
      <Icon name={icons.redo_2}/>
    </button>
    <button class="ghost" aria-label="Copy link" on.click={address.copy_link()}>
      <Icon name={icons.link}/>
      <span class="wide-only">"Copy link"</span>
    </button>
  </div>
}
