// The brief's rules, as someone watching would put them, for any race that the page can hold.
import ./race { Race }
import ./season { Tick, last_tick }

// A hill that's being robbed doesn't stir. Field's claim ties its thieves to `thief_of`, whose own
// claims tie them to the polygons that are drawn.
pub proof fn a_shadow_stops_a_hill(race: Race, tick: Tick, index: Size) {
  require tick < last_tick and index < race.fields[tick].poses.size
  require race.fields[tick].thieves[index] is not none

  spec now = race.fields[tick].poses[index]
  spec next = race.fields[tick + 1].poses[index]
  claim next.at == now.at and next.lift == now.lift and next.walked == now.walked
}

// Two hills could be apart at every tick and still jump through each other. They can't, because the
// line from one to the other always turns by less than a right angle from one tick to the next.
pub proof fn hills_never_swap_sides(race: Race, tick: Tick, one: Size, other: Size) {
  require tick < last_tick and one < other < race.fields[tick].poses.size

  spec now = race.fields[tick].poses
  spec next = race.fields[tick + 1].poses
  spec south = now[one].at.south - now[other].at.south
  spec east = now[one].at.east - now[other].at.east
  spec next_south = next[one].at.south - next[other].at.south
  spec next_east = next[one].at.east - next[other].at.east
  claim south * next_south + east * next_east > 0
}
