// A workbench for writing a key to a park's trees.
import widgets/shortcuts { Command }
import widgets/toasts
import widgets/tooltips
import ./moving
import ./notebook
import ./views/key_screen { KeyScreen }
import ./views/masthead { Masthead }

type Shortcut = undo | redo | cancel

const commands: List<Command<Shortcut>> = [
  Command { id: :undo, label: "Undo", keys: "mod+z" },
  Command { id: :redo, label: "Redo", keys: "mod+shift+z" },
  Command { id: :cancel, label: "Cancel a move", keys: "escape" },
]

view Page() {
  var listener = shortcuts.Listener()

  <div
    class="app season-{notebook.season.name}"
    on.keydown={if @listener.press(event, commands) is some(shortcut) { run(shortcut) }}
  >
    <Masthead/>
    <main><KeyScreen/></main>
    <toasts.ToastList/>
    <tooltips.Tooltips/>
  </div>
}

fn run(shortcut: Shortcut) {
  match shortcut {
    :undo => notebook.undo_step()
    :redo => notebook.redo_step()
    :cancel => moving.cancel()
  }
}
