// The old race, left in pencil under the new one.
import ../rules/body { Pose }
import ../rules/contours
import ../rules/field { Field }
import ../rules/hills { Hill }
import ../rules/point { mm }
import ../rules/race { Race }
import ../rules/season { last_tick }
import ./camera { Camera }
import ./projection { line, polygon, project, surface }

// Each hill has its old track, and a sketch of where it used to be on this date, unless it's still
// there. The pencil is pressed harder for the adopted hill.
pub view OldRace(old_race: Race, field: Field, ward: Hill, camera: Camera) {
  <OldTracks old_race={old_race} ward={ward}/>
  for pose in old_race.fields[field.tick].poses.sorted_by(it => project(it.at).y) key pose.hill {
    if pose.at.minus(field.poses[Int(pose.hill)].at).length_squared() > (10 * mm).pow(2) {
      <Sketch pose={pose} is_firm={pose.hill == ward} camera={camera}/>
    }
  }
}

view OldTracks(old_race: Race, ward: Hill) {
  <g transform={surface(0)}>
    for hill in Hill.all {
      <path
        class="old-track old-{hill.name}"
        class.firm={hill == ward}
        d={line(old_race.track(hill, last_tick))}
      />
    }
  </g>
}

view Sketch(pose: Pose, is_firm: Bool, camera: Camera) {
  legs =
    pose.stilts().map(it => "M{project(it.base, it.low).text()}L{project(it.top, it.high).text()}")

  <g class="sketch sketch-{pose.hill.name}" class.firm={is_firm}>
    <path d={legs.join("")}/>
    for level in 0..pose.hill.cards {
      <path
        transform={surface(pose.card_top(level), pose.at)}
        d={polygon(contours.card(pose.hill, level).corners)}
      />
    }
    <text
      class="pencil"
      y="-13"
      transform={camera.name_at(project(pose.at.plus(contours.peak(pose.hill)), pose.summit()))}
    >
      {pose.hill.title}
    </text>
  </g>
}
