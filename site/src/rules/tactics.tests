import ./point { at_mm }

test "stilts, frost and water each cost speed" {
  pose = Pose { hill: :vic_tor, at: at_mm(1000, 450) }
  pace = Hill.vic_tor.pace
  expect speed_of(pose) == pace
  expect speed_of(Pose { ..pose, lift: highest_lift }) == pace * 55 / 100
  expect speed_of(Pose { ..pose, frost: full_frost }) == pace * 15 / 100
  expect speed_of(Pose { ..pose, at: terrain.meres[0].middle }) == pace * 55 / 100
}

const leader = Pose { hill: :vic_tor, at: at_mm(2030, 500) }

// The sun is due south at this tick, and Vic Tor is in a mood.
const equinox = 429

// These hills are past their last pins, so they'd go due south if nothing were in the way.
fn plans(other: Hill, south: Int, east: Int, tick: Tick = equinox) -> List<Plan> {
  field =
    Field.of(tick, [leader, Pose { hill: other, at: at_mm(south, east) }]) else panic("overlap")
  field.poses.map(pose => plan_for(pose, Route.usual(pose.hill), field))
}

test "a nosy hill peers over a shadow that lies ahead, and a nimble one goes round it" {
  expect plans(:some_howe, 1790, 500)[1].intent == :peer(:vic_tor)
  nimble = plans(:any_howe, 1790, 500)[1]
  expect nimble.intent == :swerve(:vic_tor) and nimble.heading.east != 0
  expect plans(:any_howe, 1790, 300)[1].intent == :march
}

test "a spiteful hill steps towards a cousin's side, and leaves strangers alone" {
  west = plans(:impos_tor, 1850, 400)[0]
  expect west.intent == :spite(:impos_tor) and west.heading.east < 0
  expect plans(:impos_tor, 1850, 600)[0].heading.east > 0
  expect plans(:any_howe, 1850, 400)[0].intent == :march
  expect plans(:impos_tor, 1850, 400, tick: 35 * ticks_per_day)[0].intent == :march
}

test "a hill gloats over a cousin that it shades, though a nearer hill gets the blame" {
  field = Field.of(2000, [
    Pose { hill: :vic_tor, at: at_mm(1000, 500) },
    Pose { hill: :sods_law, at: at_mm(860, 524) },
    Pose { hill: :eider_down, at: at_mm(100, 100) },
    Pose { hill: :know_howe, at: at_mm(100, 300) },
    Pose { hill: :impos_tor, at: at_mm(720, 548) },
  ]) else panic("overlap")
  expect field.thieves[Int(Hill.impos_tor)] == :sods_law
  move = move_for(field.poses[0], Plan(:spite(:impos_tor), at_mm(15, 0)), field)
  expect move.steps[0] == Point { south: Hill.vic_tor.pace / 2 }
}
