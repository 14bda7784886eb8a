// The architect's notes on the selected hill.
import ../rules/daylight { Theft }
import ../rules/hills { Hill }
import ../rules/race { Race }
import ../rules/season { Tick, date_range, last_tick }
import ../studio
import ../words { days }
import ./callouts {
  Callout, arranged, balloon_side, has_slips, number_size, slip_height, slip_width,
}
import ./camera { Camera }
import ./casings
import ./patch { Patch }
import ./projection { Spot, line, project }

// The hill's way across the table is inked in as far as it has come, and dotted from there.
pub view Track(hill: Hill, race: Race, tick: Tick) {
  live whole_way = line(race.track(hill, last_tick))
  live at = race.pose(hill, tick).at

  <g id={casings.track_id}>
    <path class="track ahead" d={@whole_way}/>
    <path class="track so-far" d={line(race.track(hill, tick))}/>
    <circle class="footprint" cx={@at.south} cy={@at.east} r={hill.radius()}/>
  </g>
}

pub fn callouts_for(hill: Hill, thefts: [Theft], race: Race, camera: Camera) -> List<Callout> {
  callouts = List.filled_by(thefts.size, i => Callout {
    number: i + 1,
    theft: thefts[i],
    scene: project(race.pose(hill, thefts[i].first).at),
  })

  arranged(callouts, camera)
}

pub view Note(callout: Callout, tick: Tick, camera: Camera, scale: F64, heads: [Patch]) {
  theft = callout.theft
  elbow = callout.note + Spot { y: 14.0 * camera.unit() }
  balloon = if has_slips(camera) { Spot { x: 12.0, y: -22.0 } } else { Spot {} }

  <g class="note" class.now={studio.is_lit(theft)} class.to-come={tick < theft.first}>
    <path class="leader" d="M{callout.note.text()}L{elbow.text()}L{callout.scene.text()}"/>
    <circle class="scene" r={max(3.5, 2.7 * scale)} transform={camera.lettering_at(callout.scene)}/>
    <g transform={camera.lettering_at(callout.note)}>
      if has_slips(camera) {
        <Slip theft={theft} is_under_pin={heads.any(head => head.overlaps(callout.slip(camera)))}/>
      }
      <g class="balloon" transform="translate({balloon.text()}) scale({scale.to_fixed(3)})">
        // It's square, so that it isn't taken for a pin's head.
        <rect
          x={-balloon_side / 2.0}
          y={-balloon_side / 2.0}
          width={balloon_side}
          height={balloon_side}
        />
        <text y="3" font-size={number_size}>"{callout.number}"</text>
      </g>
    </g>
  </g>
}

// Under a pin's head, the thief's name is left to the survey.
view Slip(theft: Theft, is_under_pin: Bool) {
  <g class="slip">
    <rect y={-slip_height} width={slip_width} height={slip_height}/>
    <path class="leader" d="M0 0H{slip_width}"/>
    if not is_under_pin {
      <text class="lettering who" x="24" y="-18">{theft.thief.title}</text>
    }
    <text class="lettering detail" x="4" y="-4.5">
      "{date_range(theft.first, theft.last)} · {days(theft.ticks)}"
    </text>
  </g>
}
