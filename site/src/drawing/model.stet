// Paints the model at one tick, layer by layer, as placing.stet has laid it out.
import browser
import ../adoption
import ../rules/hills { Hill }
import ../rules/season { last_tick }
import ../studio
import ./annotations { Note, Track }
import ./casings
import ./figure { Figure }
import ./labels { Names }
import ./pencil { PencilRace }
import ./pins { Pins }
import ./placing
import ./projection { project }
import ./shade { TableShade }
import ./tabletop { OnTable, Tabletop }

pub view Model(on.select: Hill) {
  <svg
    class="model"
    viewBox={placing.camera.view_box()}
    role="group"
    aria-label="The model"
    style.--lateness="{placing.field.tick * 100 / last_tick}%"
    on.mount={placing.measure(element)}
  >
    <Tabletop/>
    if studio.has_pencil {
      <PencilRace race={studio.pencil_race} poses={placing.sketches} ward={adoption.ward?.hill}/>
    }
    <OnTable>
      <TableShade field={placing.field} thief={studio.thief}/>
      if studio.selected is some(hill) {
        <Track hill={hill} race={studio.current_race} tick={placing.field.tick}/>
      }
    </OnTable>
    // The hills' circles never overlap, so it's enough to paint them from the back to the front.
    for pose in placing.field.poses.sorted_by(it => project(it.at).y) key pose.hill {
      <Figure
        pose={pose}
        field={placing.field}
        thief={studio.thief}
        on.click={on.select(pose.hill)}
      />
    }
    <g id={casings.annotations_id}>
      for callout in placing.notes {
        <Note
          callout={callout}
          tick={placing.field.tick}
          camera={placing.camera}
          scale={placing.note_size}
          heads={placing.heads}
        />
      }
      <Names sheet={placing.names} selected={studio.selected} on.select={on.select(value)}/>
    </g>
    if adoption.ward is some(ward) {
      <Pins ward={ward.hill} pins={adoption.pins} camera={placing.camera} scale={placing.pin_size}/>
    }
  </svg>
}
