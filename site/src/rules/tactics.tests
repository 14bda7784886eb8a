import ./point { at_mm }
import ./hills

test "stilts, frost and water each cost speed" {
  pose = Pose { hill: :vic_tor, at: at_mm(1000, 450) }
  pace = hills.Hill.vic_tor.pace
  expect speed_of(pose) == pace
  expect speed_of(Pose { ..pose, lift: highest_lift }) == pace * 55 / 100
  expect speed_of(Pose { ..pose, frost: full_frost }) == pace * 15 / 100
  expect speed_of(Pose { ..pose, at: terrain.meres[0].middle }) == pace * 55 / 100
}
