// What the hills try to do. Nothing here can break a rule, since field.stet judges every move.
import ./body { Pose, full_frost, highest_lift, lowest_lift }
import ./field { Move }
import ./point { Point }
import ./route { Route }
import ./terrain

pub fn move_for(pose: Pose, route: Route) -> Move {
  Move { steps: steps_along(route.heading_from(pose.at), speed_of(pose)) }
}

// Long stilts, frost and water each take their share of a hill's pace.
pub fn speed_of(pose: Pose) -> Int {
  stilts = 100 - 45 * (pose.lift - lowest_lift) / (highest_lift - lowest_lift)
  frost = 100 - 85 * pose.frost / full_frost
  footing = if terrain.is_water(pose.at) { 55 } else { 100 }
  pose.hill.pace * stilts * frost * footing / 1_000_000
}

// A step straight ahead, and then wider and wider ones for getting round a neighbor.
fn steps_along(heading: Point, speed: Int) -> List<Point> {
  [0, 5, -5, 12, -12, 40, -40].map(veer => veered(heading, veer).with_length(speed))
}

// The heading, turned to go `veer` to the east for every 10 that it goes forward.
fn veered(heading: Point, veer: Int) -> Point {
  heading.plus(Point { south: -heading.east, east: heading.south }.scaled(veer, 10))
}
