// The pencil race, drawn under the one on the table.
import ../rules/body { Pose }
import ../rules/contours
import ../rules/hills { Hill }
import ../rules/race { Race }
import ../rules/season { last_tick }
import ./casings
import ./projection { line, polygon, project, surface }

// Each hill has its track, and each of these poses a sketch. The pencil is pressed harder for
// the adopted hill.
pub view PencilRace(race: Race, poses: [Pose], ward: Hill?) {
  <g id={casings.pencil_id}>
    <PencilTracks race={race} ward={ward}/>
    for pose in poses.sorted_by(it => project(it.at).y) key pose.hill {
      <Sketch pose={pose} is_firm={ward == pose.hill}/>
    }
  </g>
}

view PencilTracks(race: Race, ward: Hill?) {
  <g transform={surface(0)}>
    for hill in Hill.all {
      <path
        class="pencil-track pencil-{hill.name}"
        class.firm={ward == hill}
        d={line(race.track(hill, last_tick))}
      />
    }
  </g>
}

view Sketch(pose: Pose, is_firm: Bool) {
  legs =
    pose.stilts().map(it => "M{project(it.base, it.low).text()}L{project(it.top, it.high).text()}")

  <g class="sketch sketch-{pose.hill.name}" class.firm={is_firm}>
    <path d={legs.join("")}/>
    for level in 0..pose.hill.cards {
      <path
        transform={surface(pose.card_top(level), pose.at)}
        d={polygon(contours.card(pose.hill, level).corners)}
      />
    }
  </g>
}
