// The model at one tick.
import ../rules/field { Field }
import ../rules/season { last_tick }
import ../rules/shadows
import ./camera { Camera }
import ./projection { polygon }
import ./tabletop { Tabletop }

pub view Model(field: Field, camera: Camera) {
  live on_table = field.poses.flat_map(pose => shadows.cast_by(pose, field.tick, 0))

  <svg
    class="model"
    viewBox={camera.view_box()}
    role="group"
    aria-label="The model"
    style.--lateness="{field.tick * 100 / last_tick}%"
  >
    <Tabletop>
      <path class="shadow on-table" d={@on_table.map(it => polygon(it.polygon())).join("")}/>
    </Tabletop>
  </svg>
}
