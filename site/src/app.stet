// The page: a model, a date to drag, and notes beside them.
import widgets/shortcuts { Command }
import ./adoption
import ./keyboard
import ./order { Order }
import ./scheme_notes { SchemeNotes }
import ./stage { Stage }
import ./survey { Survey }
import ./timeline { Timeline }
import ./ward_notes { WardNotes }

type Shortcut = undo | redo | cancel

const commands: List<Command<Shortcut>> = [
  Command { id: Shortcut.undo, label: "Undo", keys: "mod+z" },
  Command { id: Shortcut.redo, label: "Redo", keys: "mod+shift+z" },
  Command { id: Shortcut.cancel, label: "Put the pin back", keys: "escape" },
]

view Page() {
  var listener = shortcuts.Listener()

  fn press(key: KeyEvent) {
    shortcut = @listener.press(key, commands) else return
    keyboard.showing_pins(() => match shortcut {
      :undo => adoption.undo_last()
      :redo => adoption.redo_last()
      :cancel => adoption.put_pin_back()
    })
  }

  <main class="studio light" on.keydown={press(event)}>
    <header class="title-block">
      <h1>"The Hills Race South"</h1>
      <p>
        "A hill moves only while the sun is on its brass sundial. Drag the date to run the race."
      </p>
    </header>
    <Stage/>
    <Timeline/>
    <SchemeNotes place={:under_ruler}/>
    <aside class="notes">
      if adoption.ward is not none or adoption.can_undo or adoption.can_redo { <WardNotes/> }
      <SchemeNotes place={:above_order}/>
      <Order/>
      <SchemeNotes place={:below_order}/>
      <Survey/>
    </aside>
  </main>
}
