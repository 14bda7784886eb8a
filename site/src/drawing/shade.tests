import ../helpers/readings { is_filled }
import ../rules/body { Lift, Pose }
import ../rules/contours
import ../rules/outline { fills }
import ../rules/season { Tick }

type Small = Int where -6 <= it <= 6

// A spot on an edge goes with what's just south of it, or else with what's just east.
fn is_painted(path: Str, spot: Point) -> Bool {
  is_filled(path, F64(spot.south) + 0.000_1, F64(spot.east) + 0.000_000_01)
}

test "the rules fill a polygon as its path is filled, even where it crosses itself" (
  corners: [(Small, Small); 7],
) {
  points = corners.map(((south, east)) => Point { south, east })
  for south in -7..=7 {
    for east in -7..=7 {
      spot = Point { south, east }
      expect fills(points, spot) == is_painted(polygon(points), spot)
    }
  }
}

// Polygons that wound opposite ways would cancel, and leave a hole where the rules see shade.
test "shadows that share a path leave no hole where they overlap" (
  hill: Hill,
  tick: Tick,
  lift: Lift,
  walked: u16,
) {
  cast = shadows.cast_by(Pose { hill, at: Point {}, lift, walked }, tick, 0)
  for one in cast {
    // The bottom card's shape is laid over the middle of each shadow's near end.
    corners = one.outline.corners
    spot = one.near.plus(corners[0].plus(corners[corners.size / 2]).scaled(1, 2))
    card = Shadow { caster: hill, outline: contours.card(hill, 0), near: spot, far: spot }
    expect one.covers(spot) and card.covers(spot)
    expect is_painted(shadow_path([one, card]), spot)
  }
}
