// The shadows as they're painted: all of them in grey, and the thief's in plum over that.
import ../rules/field { Field }
import ../rules/hills { Hill }
import ../rules/point { Point }
import ../rules/shadows { Shadow }
import ./casings { Casings }
import ./projection { polygon }

// This is drawn on the table's surface. Each hill paints the shade on its own cards.
pub view TableShade(field: Field, thief: Hill?) {
  live grey = field.poses.flat_map(pose => shadows.cast_by(pose, field.tick, 0))
  live plum = shadows.share_of(thief, @grey)

  <g class="shade">
    <path class="shadow on-table" d={shadow_path(@grey)}/>
    <Plum cast={@plum}/>
  </g>
  if not @plum.is_empty() { <Casings plum_path={shadow_path(@plum)}/> }
}

pub view Plum(cast: [Shadow], origin: Point = Point {}) {
  if not cast.is_empty() { <path class="plum" d={shadow_path(cast, origin)}/> }
}

pub fn shadow_path(cast: [Shadow], origin: Point = Point {}) -> Text {
  cast.map(shadow => polygon(shadow.polygon(), origin)).join("")
}
