// The thief's shadow is too dark for ink or pencil to show on it. So where they cross it on the
// table, they're copied in white: the pencil in its own place, and the ink as a casing beneath it.
import ../rules/shadows { Shadow }
import ./figure { shadow_path }
import ./projection { off_table }

// This is drawn on the table's surface, just over the shade.
pub view Casings(cast: [Shadow]) {
  <clipPath id="plum"><path d={shadow_path(cast)}/></clipPath>
  <g class="casings" clip-path="url(#plum)" aria-hidden="true">
    <g transform={off_table()}>
      <use href="#pencil-race"/>
      <use href="#thread"/>
      <use href="#annotations"/>
    </g>
    <use href="#track"/>
  </g>
}
