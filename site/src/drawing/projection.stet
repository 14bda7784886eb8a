// The model is drawn in parallel projection, as it's seen from above its south-west side.
import ../rules/point { Point, mm }

// A place in the picture, in the model's millimeters, with y pointing down.
pub data Spot { x: F64 = 0.0, y: F64 = 0.0 }
pub Spot is vector

pub fn Spot.text(self) -> Text { "{@x.to_fixed(1)} {@y.to_fixed(1)}" }

const turn = 25.0.to_radians()
const tilt = 37.0.to_radians()

// How far the picture moves for one unit in each of the model's directions.
const southward = Spot { x: turn.cos(), y: turn.sin() * tilt.sin() } / F64(mm)
const eastward = Spot { x: turn.sin(), y: -turn.cos() * tilt.sin() } / F64(mm)
const upward = Spot { y: -tilt.cos() } / F64(mm)

// How much of the picture a square unit of the table covers.
const area = southward.x * eastward.y - southward.y * eastward.x

pub fn project(point: Point, height: Int = 0) -> Spot {
  southward * F64(point.south) + eastward * F64(point.east) + upward * F64(height)
}

// The point of the table that's drawn at this spot.
pub fn unproject(spot: Spot) -> Point {
  south = (spot.x * eastward.y - spot.y * eastward.x) / area
  east = (spot.y * southward.x - spot.x * southward.y) / area
  Point { south: south.round().to_int_clamped(), east: east.round().to_int_clamped() }
}

// An SVG transform for drawing on a level surface in the rules' own units, measured from `origin`.
pub fn surface(height: Int, origin: Point = Point {}) -> Text {
  at = project(origin, height)
  "matrix({southward.x} {southward.y} {eastward.x} {eastward.y} {at.x} {at.y})"
}

// An SVG transform that undoes `surface(0)`.
pub fn off_table() -> Text {
  "scale({1.0 / area}) matrix({eastward.y} {-southward.y} {-eastward.x} {southward.x} 0 0)"
}

// The step along a surface that looks the same as dropping straight down from it.
pub fn drop(depth: Int) -> Point { unproject(upward * F64(-depth)) }

// Path data for a line on a surface.
pub fn line(points: [Point], origin: Point = Point {}) -> Text {
  var path = ""
  for i, point in points {
    path.add(
      "{if i == 0 { "M" } else { " " }}{point.south - origin.south},{point.east - origin.east}"
    )
  }

  path
}

pub fn polygon(corners: [Point], origin: Point = Point {}) -> Text { "{line(corners, origin)}Z" }
