// The plum is too dark for ink or pencil to show on it. So where they cross it on the table,
// they're copied in white: the pencil in its own place, and the ink as a casing beneath it.
//
// A layer is copied by taking one of these ids. Its style sheet then has to read the variables that
// casings.css gives to the copies.
import ./projection { off_table }

pub const pencil_id: HtmlName = "pencil-race"
pub const thread_id: HtmlName = "thread"
pub const annotations_id: HtmlName = "annotations"
pub const track_id: HtmlName = "track"

// This is drawn on the table's surface, just over the shade. Only the track is drawn there too.
pub view Casings(plum_path: Str) {
  <clipPath id="plum"><path d={plum_path}/></clipPath>
  <g class="casings" clip-path="url(#plum)" aria-hidden="true">
    <g transform={off_table()}>
      <use href="#{pencil_id}"/>
      <use href="#{thread_id}"/>
      <use href="#{annotations_id}"/>
    </g>
    <use href="#{track_id}"/>
  </g>
}
