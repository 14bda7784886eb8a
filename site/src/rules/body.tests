import ./outline { fills }

// Hills are kept apart by their circles, so this is what keeps their cards and legs apart too.
test "every solid is inside the hill's circle, and below its height" (lift: Lift, walked: u16) {
  for hill in Hill.all {
    pose = Pose { hill, at: Point {}, lift, walked }
    for solid in pose.solids() {
      expect 0 <= solid.low < solid.high <= pose.height()
      for corner in solid.outline.swept(solid.base, solid.top) {
        expect corner.length_squared() <= hill.radius() * hill.radius()
      }
    }
  }
}

test "each card rests on the one below it" {
  hill = each(Hill.all)
  for level in 1..hill.cards {
    below = contours.card(hill, level - 1)
    expect contours.card(hill, level).corners.all(corner => fills(below.corners, corner))
  }
}

test "the sundial is out on the terrace, and the village is on the summit" {
  pose = Pose { hill: each(Hill.all), at: Point {} }
  expect fills(contours.card(pose.hill, 0).corners, pose.dial())
  expect not fills(contours.card(pose.hill, 1).corners, pose.dial())
  summit = contours.card(pose.hill, pose.hill.cards - 1)
  expect pose.village().all(house => fills(summit.corners, house.base))
}

test "a planted foot stays where it is while the hill walks south over it" {
  before = Pose { hill: :vic_tor, at: at_mm(100, 100), walked: 2 * mm }
  after = Pose { ..before, at: at_mm(110, 100), walked: 12 * mm }
  expect after.stilts()[0].base == before.stilts()[0].base
  expect after.stilts()[0].low == 0 and after.stilts()[1].low > 0
}
