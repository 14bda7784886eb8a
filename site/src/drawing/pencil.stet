// The old race, left in pencil under the new one.
import ../rules/body { Pose }
import ../rules/contours
import ../rules/field { Field }
import ../rules/hills { Hill }
import ../rules/point { mm }
import ../rules/race { Race }
import ../rules/season { last_tick }
import ./projection { line, polygon, project, surface }

// Where each hill used to be on this date, unless it's still there.
pub fn old_poses(old_race: Race, field: Field) -> List<Pose> {
  claim every sketch in result { sketch == old_race.pose(sketch.hill, field.tick) }
  claim every i, pose in old_race.fields[field.tick].poses {
    if i < field.poses.size {
      (south, east) =
        (pose.at.south - field.poses[i].at.south, pose.at.east - field.poses[i].at.east)
      result.has(pose) == (south * south + east * east > 10 * mm * 10 * mm)
    }
  }

  old_race.fields[field.tick].poses.filter(
    pose => pose.at.minus(field.poses[Int(pose.hill)].at).length_squared() > (10 * mm).pow(2)
  )
}

// Each hill has its old track, and each of these poses a sketch. The pencil is pressed harder for
// the adopted hill.
pub view OldRace(old_race: Race, poses: [Pose], ward: Hill?) {
  <OldTracks old_race={old_race} ward={ward}/>
  for pose in poses.sorted_by(it => project(it.at).y) key pose.hill {
    <Sketch pose={pose} is_firm={ward == pose.hill}/>
  }
}

view OldTracks(old_race: Race, ward: Hill?) {
  <g transform={surface(0)}>
    for hill in Hill.all {
      <path
        class="old-track old-{hill.name}"
        class.firm={ward == hill}
        d={line(old_race.track(hill, last_tick))}
      />
    }
  </g>
}

view Sketch(pose: Pose, is_firm: Bool) {
  legs =
    pose.stilts().map(it => "M{project(it.base, it.low).text()}L{project(it.top, it.high).text()}")

  <g class="sketch sketch-{pose.hill.name}" class.firm={is_firm}>
    <path d={legs.join("")}/>
    for level in 0..pose.hill.cards {
      <path
        transform={surface(pose.card_top(level), pose.at)}
        d={polygon(contours.card(pose.hill, level).corners)}
      />
    }
  </g>
}
