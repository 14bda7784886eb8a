// Flat shapes, the shapes that they sweep out, and which points those cover.
import ./point { Point }

// A shape around the origin. Its corners run from south towards east, and none is further than
// `reach` from the origin along either axis.
pub type Outline { pub readonly corners: List<Point>, pub readonly reach: Int }
  claim every corner in @corners { is_within(corner, @reach) }

spec fn is_within(corner: Point, reach: Int) -> Bool {
  -reach <= corner.south <= reach and -reach <= corner.east <= reach
}

pub fn Outline.new(take corners: List<Point>) -> Outline {
  var reach = 0
  for corner in corners {
    reach = max(reach, max(corner.south.abs(), corner.east.abs()))
  }

  Outline { corners, reach }
}

// The polygon that the shape sweeps out as it slides from `near` to `far`. Its leading edges are
// put at `far` and the others at `near`. It may cross itself, which `fills` allows for.
pub fn Outline.swept(self, near: Point, far: Point) -> List<Point> {
  claim every corner in result { is_in_box(corner, near, far, @reach) }

  var polygon = List<Point>()
  (count, slide) = (@corners.size, far.minus(near))
  for i, corner in @corners {
    arrives_leading = is_leading(@corners[(i + count - 1) % count], corner, slide)
    leaves_leading = is_leading(corner, @corners[(i + 1) % count], slide)
    polygon.push(corner.plus(if arrives_leading { far } else { near }))
    if arrives_leading != leaves_leading {
      polygon.push(corner.plus(if leaves_leading { far } else { near }))
    }
  }

  polygon
}

// Whether the outside of an outline's edge faces in that direction.
pub fn is_leading(from: Point, to: Point, direction: Point) -> Bool {
  (to.east - from.east) * direction.south > (to.south - from.south) * direction.east
}

// Most points are nowhere near a given sweep, and those need no polygon.
pub fn Outline.sweeps_over(self, near: Point, far: Point, spot: Point) -> Bool {
  claim result == fills(@swept(near, far), spot)

  is_in_box(spot, near, far, @reach) and fills(@swept(near, far), spot)
}

pub fn is_in_box(spot: Point, a: Point, b: Point, margin: Int) -> Bool {
  min(a.east, b.east) - margin <= spot.east <= max(a.east, b.east) + margin
    and min(a.south, b.south) - margin <= spot.south <= max(a.south, b.south) + margin
}

// Whether a polygon covers a spot, by the nonzero rule. That's the rule by which SVG fills a path.
pub fn fills(polygon: [Point], spot: Point) -> Bool {
  spec is_south = every corner in polygon { corner.south > spot.south }
  spec is_north = every corner in polygon { corner.south < spot.south }
  spec is_east = every corner in polygon { corner.east > spot.east }
  spec is_west = every corner in polygon { corner.east < spot.east }
  claim if is_south or is_north or is_east or is_west { not result }

  last = polygon.last() else return false
  var previous = last, turns = 0
  for i, corner in polygon {
    invariant previous == if i == 0 { last } else { polygon[i - 1] }
    invariant if is_south { turns == side(previous, spot) - side(last, spot) }

    // A polygon that's wholly on any other side never passes south of the spot.
    invariant if is_north or is_east or is_west { turns == 0 }

    turns += crossing(previous, corner, spot)
    previous = corner
  }

  turns != 0
}

fn side(corner: Point, spot: Point) -> Int {
  if corner.east > spot.east { 1 } else { 0 }
}

// This is 1 if the edge passes south of the spot going east, -1 if it does going west, or else 0.
fn crossing(from: Point, to: Point, spot: Point) -> Int {
  claim if min(from.south, to.south) > spot.south { result == side(to, spot) - side(from, spot) }
  claim if max(from.south, to.south) < spot.south { result == 0 }

  direction = side(to, spot) - side(from, spot)
  if direction == 0 { return 0 }
  (a, b) = (from.minus(spot), to.minus(spot))
  turn = a.south * b.east - a.east * b.south
  if turn.sign() == direction { direction } else { 0 }
}
