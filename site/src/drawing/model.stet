// The model at one tick, layer by layer.
import browser
import ../adoption
import ../layout
import ../rules/comparison { sketches_of }
import ../rules/field { Field }
import ../rules/hills { Hill }
import ../rules/season { last_tick }
import ../studio
import ./annotations { Note, Track, callouts_for }
import ./callouts { balloon_scale }
import ./camera { Camera }
import ./casings
import ./figure { Figure, bulk_of }
import ./labels { Names, ink_name }
import ./name { Name, Pen }
import ./pencil { PencilRace }
import ./pins { Pins, head_of, pin_scale }
import ./projection { Spot, project }
import ./shade { TableShade }
import ./sheet
import ./tabletop { OnTable, Tabletop }

live pen: Pen = if layout.has_large_lettering { :large_ink } else { :ink }

// The room that the picture has, in pixels. Zooming doesn't change it.
pub var room = Spot { x: 1000.0, y: 1000.0 }

fn measure(picture: Element) {
  ResizeObserver(entries => {
    box = (entries.last() else return).content_rect
    if box.width > 0.0 and box.height > 0.0 { @room = Spot { x: box.width, y: box.height } }
  }).observe(picture)
}

pub view Model(field: Field, camera: Camera, on.select: Hill) {
  live sketched = if studio.has_pencil { sketches_of(studio.pencil_race, field) } else { [] }
  live pin_size = pin_scale(camera, layout.has_large_lettering)
  live note_size = balloon_scale(camera, layout.has_large_lettering)
  live heads = adoption.pins.map(pin => head_of(pin, camera, @pin_size))
  live callouts = studio.selected.map(
    hill => callouts_for(hill, studio.thefts, studio.current_race, camera)
  ) else []
  live names = sheet.arranged(
    field.poses.map(pose => ink_name(pose, studio.order, @pen, camera))
      + @sketched.map(pose => Name.above(pose, :pencil, camera)),
    [studio.selected, adoption.ward?.hill].filter_map(it => it),
    @heads + @callouts.map(it => it.patch(camera, @note_size)),
    field.poses.flat_map(bulk_of),
    camera.frame(),
  )

  <svg
    class="model"
    viewBox={camera.view_box()}
    role="group"
    aria-label="The model"
    style.--lateness="{field.tick * 100 / last_tick}%"
    on.mount={measure(element)}
  >
    <Tabletop/>
    if studio.has_pencil {
      <PencilRace pencil_race={studio.pencil_race} poses={@sketched} ward={adoption.ward?.hill}/>
    }
    <OnTable>
      <TableShade field={field} thief={studio.thief}/>
      if studio.selected is some(hill) {
        <Track hill={hill} race={studio.current_race} tick={field.tick}/>
      }
    </OnTable>
    // The hills' circles never overlap, so it's enough to paint them from the back to the front.
    for pose in field.poses.sorted_by(it => project(it.at).y) key pose.hill {
      <Figure pose={pose} field={field} thief={studio.thief} on.click={on.select(pose.hill)}/>
    }
    <g id={casings.annotations_id}>
      for callout in @callouts {
        <Note
          callout={callout}
          tick={field.tick}
          camera={camera}
          scale={@note_size}
          heads={@heads}
        />
      }
      <Names sheet={@names} selected={studio.selected} on.select={on.select(value)}/>
    </g>
    if adoption.ward is some(ward) {
      <Pins ward={ward.hill} pins={adoption.pins} camera={camera} scale={@pin_size}/>
    }
  </svg>
}
