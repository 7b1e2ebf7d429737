// A workbench for writing a key to a park's trees.
import widgets/dialog
import widgets/shortcuts { Command }
import widgets/tabs
import widgets/toasts
import widgets/tooltips
import ./moving
import ./notebook
import ./printing
import ./screens { Screen }
import ./views/key_screen { KeyScreen }
import ./views/masthead { Masthead }
import ./views/printed_key { PrintScreen, PrintedKey }
import ./views/species_screen { SpeciesScreen }
import ./views/traits_screen { TraitsScreen }
import ./views/walk_screen { WalkScreen }

type Shortcut = undo | redo | cancel

const commands: List<Command<Shortcut>> = [
  Command { id: :undo, label: "Undo", keys: "mod+z" },
  Command { id: :redo, label: "Redo", keys: "mod+shift+z" },
  Command { id: :cancel, label: "Cancel a move", keys: "escape" },
]

view Page() {
  var listener = shortcuts.Listener()

  <div
    class="app season-{notebook.season.name}"
    on.keydown={if @listener.press(event, commands) is some(shortcut) { run(shortcut) }}
  >
    <Masthead/>
    if notebook.is_unreadable {
      <p class="alert warning" role="alert">
        "The guide that was saved here couldn't be read, so it isn't the one that's shown. You can save it to a file from Guide."
      </p>
    }
    <tabs.Tabs
      id="screens"
      class="screens"
      aria-label="Screens"
      items={Screen.all}
      selected={screens.current}
      on.select={screens.show(value)}
    >
      view label(tab) { <span>{tab.title}</span> }
    </tabs.Tabs>
    <main class.screen-only={screens.current != :print}>
      <tabs.Panel id="screens" class="screen">
        match screens.current {
          :outline => <KeyScreen/>
          :species => <SpeciesScreen/>
          :traits => <TraitsScreen/>
          // Answers to one key mean nothing in another, so the walk starts over if it changes.
          :walk => <WalkScreen key={(notebook.season, printing.key)}/>
          :print => <PrintScreen/>
        }
      </tabs.Panel>
    </main>

    // The browser's own Print gives the key too, whichever screen is open.
    if screens.current != :print { <div class="paper-only"><PrintedKey/></div> }
    <dialog.ConfirmDialog/>
    <toasts.ToastList/>
    <tooltips.Tooltips/>
  </div>
}

fn run(shortcut: Shortcut) {
  match shortcut {
    :undo => notebook.undo_step()
    :redo => notebook.redo_step()
    :cancel => moving.cancel()
  }
}
