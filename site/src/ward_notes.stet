// The panel about the adopted hill.
import ./adoption
import ./clock
import ./framing
import ./keyboard
import ./rules/hills { Hill }
import ./studio
import ./words

pub view WardNotes() {
  <section id="ward" class="ward" tabindex="-1">
    <header class="row">
      <h2>"Adopted: {adoption.ward?.hill.title else "none"}"</h2>
      <button
        class="small"
        disabled={not adoption.can_undo}
        on.click={keyboard.press_button(event, () => adoption.undo_last())}
      >
        "Undo"
      </button>
      <button
        class="small redo"
        disabled={not adoption.can_redo}
        on.click={keyboard.press_button(event, () => adoption.redo_last())}
      >
        "Redo"
      </button>
    </header>
    if adoption.ward is some(ward) { <Prospects hill={ward.hill}/> }
  </section>
}

view Prospects(hill: Hill) {
  live now = words.result_in(studio.current_race, hill)
  live before = words.result_in(studio.pencil_race, hill)

  <p class="results">
    <span>"Result"</span>
    <strong class="result">{@now}</strong>
    if studio.has_pencil { <span class="pencil was">"was {@before}"</span> }
  </p>
  <p id="pin-help">
    "Drag a red pin, or give it the arrow keys. The race is run again when you let go. "
    "A pin is a mark to steer by, and a hill may pass wide of one."
  </p>
  <div class="row">
    <button class="primary small" on.click={watch()}>"Watch it run"</button>
    <button
      class="small"
      disabled={not adoption.has_moved_pins}
      on.click={keyboard.press_button(event, () => adoption.adopt(hill))}
    >
      "Reset pins"
    </button>
    <button class="small" on.click={adoption.give_up()}>"Give it up"</button>
  </div>
}

fn watch() {
  framing.choose(:hills)
  clock.scrub_to(0)
  clock.play_or_pause()
  framing.bring_into_view()
}
