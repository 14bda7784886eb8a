// The brief's rules, as someone watching would put them, for any race that the page can hold.
import ./body { Pose }
import ./daylight { plum_thief, record_of, thefts_in }
import ./hills { Hill }
import ./outline { fills }
import ./race { Race }
import ./season { Tick, last_tick }
import ./shadows { Shadow, falling_on, share_of, thief_of }
import ./terrain { table_length, table_width }

// A hill that's being robbed doesn't stir. Field's claim ties its thieves to `thief_of`, whose own
// claims tie them to the polygons that are drawn.
pub proof fn a_shadow_stops_a_hill(race: Race, tick: Tick, index: Size) {
  require tick < last_tick and index < race.fields[tick].poses.size
  require race.fields[tick].thieves[index] is not none

  spec now = race.fields[tick].poses[index]
  spec next = race.fields[tick + 1].poses[index]
  claim next.at == now.at and next.lift == now.lift and next.walked == now.walked
}

// The plum never accuses a hill whose shadow misses the sundial, and a shaded sundial always has
// it.
pub proof fn the_plum_reaches_a_shaded_sundial(race: Race, hill: Hill, tick: Tick) {
  spec pose = race.pose(hill, tick)
  spec thief = plum_thief(hill, race, tick)
  spec grey = falling_on(pose, race.fields[tick].poses, tick, pose.card_top(0))
  spec plum = share_of(thief, grey)

  // The race couldn't have been run unless `thief_of` returned.
  claim if thief_of(pose, race.fields[tick].poses, tick) returns _ {
    thief != hill
      and (thief is not none) == shades_sundial(grey, pose)
      and (thief is not none) == shades_sundial(plum, pose)
  }
}

spec fn shades_sundial(cast: [Shadow], pose: Pose) -> Bool {
  any shadow in cast { fills(shadow.polygon(), pose.dial()) }
}

// At most one theft is highlighted, and its thief is the hill whose shadow is plum. There's one
// whenever a shadow is, except at the solstice's tick.
pub proof fn only_the_present_theft_is_lit(race: Race, hill: Hill, tick: Tick) {
  spec thief = plum_thief(hill, race, tick)
  spec thefts = thefts_in(record_of(hill, race))

  claim every i, one in thefts {
    every j in 0..i {
      not (one.counts(tick, thief) and thefts[j].counts(tick, thief))
    }
  }

  claim every theft in thefts {
    if theft.counts(tick, thief) { thief == theft.thief and theft.first <= tick <= theft.last }
  }

  claim (any theft in thefts { theft.counts(tick, thief) })
    == (thief is not none and tick < last_tick)
}

// Frost means that a hill has been robbed. Waiting behind a neighbor brings none.
pub proof fn only_shade_brings_frost(race: Race, hill: Hill, tick: Tick) {
  require every earlier in 0..tick { race.thief(hill, earlier) is none }
  claim race.pose(hill, tick).frost == 0

  if tick > 0 { only_shade_brings_frost(race, hill, tick - 1) }
}

// This doesn't go by `is_on_table`, so a slip there can't hide behind Field's claim.
pub proof fn no_hill_overhangs_the_table(race: Race, hill: Hill, tick: Tick) {
  spec at = race.pose(hill, tick).at
  claim 0 <= at.south - hill.radius() and at.south + hill.radius() <= table_length
  claim 0 <= at.east - hill.radius() and at.east + hill.radius() <= table_width
}

// Two hills could be apart at every tick and still jump through each other. They can't, because the
// line from one to the other always turns by less than a right angle from one tick to the next.
pub proof fn hills_never_swap_sides(race: Race, tick: Tick, one: Size, other: Size) {
  require tick < last_tick and one < other < race.fields[tick].poses.size

  spec now = race.fields[tick].poses
  spec next = race.fields[tick + 1].poses
  spec south = now[one].at.south - now[other].at.south
  spec east = now[one].at.east - now[other].at.east
  spec next_south = next[one].at.south - next[other].at.south
  spec next_east = next[one].at.east - next[other].at.east
  claim south * next_south + east * next_east > 0
}
