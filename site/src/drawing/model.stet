// The model at one tick, layer by layer.
import ../adoption
import ../rules/field { Field }
import ../rules/hills { Hill }
import ../rules/season { last_tick }
import ../rules/shadows
import ../studio
import ./annotations { Annotations, Track }
import ./camera { Camera }
import ./figure { Figure, shadow_path }
import ./labels { NameTag }
import ./pencil { OldRace }
import ./pins { Pins }
import ./projection { project }
import ./tabletop { OnTable, Tabletop }

pub view Model(field: Field, camera: Camera) {
  live on_table = field.poses.flat_map(pose => shadows.cast_by(pose, field.tick, 0))

  <svg
    class="model"
    viewBox={camera.view_box()}
    role="group"
    aria-label="The model"
    style.--lateness="{field.tick * 100 / last_tick}%"
  >
    <Tabletop/>
    if adoption.has_moved_pins and adoption.ward is some(ward) {
      <OldRace old_race={studio.usual_race} field={field} ward={ward.hill} camera={camera}/>
    }
    <OnTable>
      <path class="shadow on-table" d={shadow_path(@on_table)}/>
      if studio.selected is some(hill) {
        <Track hill={hill} race={studio.current_race} tick={field.tick}/>
      }
    </OnTable>
    // The hills' circles never overlap, so it's enough to paint them from the back to the front.
    for pose in field.poses.sorted_by(it => project(it.at).y) key pose.hill {
      <Figure pose={pose} field={field} on.click={survey(pose.hill)}/>
    }
    if studio.selected is some(hill) {
      <Annotations
        hill={hill}
        thefts={studio.thefts}
        race={studio.current_race}
        tick={field.tick}
        camera={camera}
      />
    }
    for pose in field.poses key pose.hill {
      <NameTag
        pose={pose}
        camera={camera}
        order={studio.order}
        is_selected={studio.selected == pose.hill}
        on.click={survey(pose.hill)}
      />
    }
    if adoption.ward is some(ward) { <Pins ward={ward} camera={camera}/> }
  </svg>
}

// On a small screen, the survey may be out of sight below the running order.
fn survey(hill: Hill) {
  studio.select(hill)
  Window.scroll_into_view("verdict")
}
