// The model at one tick, layer by layer.
import viewport
import ../adoption
import ../rules/field { Field }
import ../rules/hills { Hill }
import ../rules/season { last_tick }
import ../rules/shadows
import ../studio
import ./annotations { Note, Track, callouts_for }
import ./camera { Camera }
import ./figure { Figure, bulk_of, shadow_path }
import ./labels { Names, ink_name }
import ./name { Name, Pen }
import ./pencil { OldRace, old_poses }
import ./pins { Pins, head_of }
import ./projection { project }
import ./sheet
import ./tabletop { OnTable, Tabletop }

// The whole picture is small on a phone, so the ink names and the pins are drawn larger there.
live is_phone = viewport.width < 640
live pen: Pen = if @is_phone { :large_ink } else { :ink }
live pin_scale = if @is_phone { 2.4 } else { 1.0 }

pub view Model(field: Field, camera: Camera) {
  live on_table = field.poses.flat_map(pose => shadows.cast_by(pose, field.tick, 0))
  live sketched = if adoption.has_moved_pins { old_poses(studio.usual_race, field) } else { [] }
  live heads = adoption.pins.map(pin => head_of(pin, camera, @pin_scale))
  live callouts = studio.selected.map(
    hill => callouts_for(hill, studio.thefts, studio.current_race, camera)
  ) else []
  live names = sheet.arranged(
    field.poses.map(pose => ink_name(pose, studio.order, @pen, camera))
      + @sketched.map(pose => Name.above(pose, :pencil, camera.name_unit())),
    [studio.selected, adoption.ward?.hill].filter_map(it => it),
    @heads + if @is_phone { [] } else { @callouts.map(it => it.slip(camera)) },
    field.poses.flat_map(bulk_of),
    camera.frame(),
  )

  <svg
    class="model"
    viewBox={camera.view_box()}
    role="group"
    aria-label="The model"
    style.--lateness="{field.tick * 100 / last_tick}%"
  >
    <Tabletop/>
    if adoption.has_moved_pins and adoption.ward is some(ward) {
      <OldRace old_race={studio.usual_race} poses={@sketched} ward={ward.hill}/>
    }
    <OnTable>
      <path class="shadow on-table" d={shadow_path(@on_table)}/>
      if studio.selected is some(hill) {
        <Track hill={hill} race={studio.current_race} tick={field.tick}/>
      }
    </OnTable>
    // The hills' circles never overlap, so it's enough to paint them from the back to the front.
    for pose in field.poses.sorted_by(it => project(it.at).y) key pose.hill {
      <Figure pose={pose} field={field} on.click={survey(pose.hill)}/>
    }
    for callout in @callouts {
      <Note
        callout={callout}
        tick={field.tick}
        camera={camera}
        has_slip={not @is_phone}
        heads={@heads}
      />
    }
    <Names sheet={@names} selected={studio.selected} on.pick={survey(value)}/>
    if adoption.ward is some(ward) {
      <Pins ward={ward.hill} pins={adoption.pins} camera={camera} scale={@pin_scale}/>
    }
  </svg>
}

// On a small screen, the survey may be out of sight below the running order.
fn survey(hill: Hill) {
  studio.select(hill)
  Window.scroll_into_view("verdict")
}
