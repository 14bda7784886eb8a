// How the race on the table differs from the one in pencil.
import ./body { Pose }
import ./field { Field }
import ./hills { Hill }
import ./point { mm }
import ./race { Race }
import ./season { Tick, last_tick }

// Where each hill used to be on this date, unless it's still there.
pub fn old_poses(old_race: Race, field: Field) -> List<Pose> {
  claim every sketch in result { sketch == old_race.pose(sketch.hill, field.tick) }
  claim every i, pose in old_race.fields[field.tick].poses {
    if i < field.poses.size {
      (south, east) =
        (pose.at.south - field.poses[i].at.south, pose.at.east - field.poses[i].at.east)
      result.has(pose) == (south * south + east * east > 10 * mm * 10 * mm)
    }
  }

  old_race.fields[field.tick].poses.filter(
    pose => pose.at.minus(field.poses[Int(pose.hill)].at).length_squared() > (10 * mm).pow(2)
  )
}

pub data Parting { tick: Tick, hill: Hill }

// The first tick at which any hill has a sketch, and the hill that's then furthest from its own.
pub fn parting_of(race: Race, old_race: Race) -> Parting? {
  claim every tick in 0..=last_tick {
    (result is some(parting) and parting.tick <= tick)
      or every hill: Hill { gap_squared(hill, tick, race, old_race) <= 10 * mm * 10 * mm }
  }

  claim if result is some(parting) {
    widest = gap_squared(parting.hill, parting.tick, race, old_race)
    widest > 10 * mm * 10 * mm and every hill: Hill {
      gap = gap_squared(hill, parting.tick, race, old_race)
      gap < widest or (gap == widest and Int(hill) >= Int(parting.hill))
    }
  }

  for tick in 0..=last_tick {
    if old_poses(old_race, race.fields[tick]).is_empty() { continue }
    furthest = Hill.all.max_by(
      hill => race.pose(hill, tick).at.minus(old_race.pose(hill, tick).at).length_squared()
    )
    return Parting { tick, hill: furthest else panic("there are no hills") }
  }

  none
}

spec fn gap_squared(hill: Hill, tick: Tick, race: Race, old_race: Race) -> Int {
  (now, was) = (race.pose(hill, tick).at, old_race.pose(hill, tick).at)
  (was.south - now.south) * (was.south - now.south) + (was.east - now.east) * (was.east - now.east)
}
