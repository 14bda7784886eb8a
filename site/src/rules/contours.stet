// The shapes that each hill's cards are cut to.
import math { pi }
import ./hills { Hill }
import ./outline { Outline }
import ./point { Point, mm }

// Each hill's cards, from the bottom one up. They're cut when the page is built.
const cards: List<List<Outline>> =
  Hill.all.map(hill => List.filled_by(hill.cards, level => cut(hill, level)))

pub fn card(hill: Hill, level: Int) -> read Outline { cards[Int(hill)][level] }

const peaks: List<Point> = Hill.all.map(hill => middle_at(hill, 1.0))

// The middle of the top card, from the middle of the hill.
pub fn peak(hill: Hill) -> Point { peaks[Int(hill)] }

fn seed_of(hill: Hill) -> F64 { F64(Int(hill)) * 2.4 }

// The upper cards are set back to the north, which leaves a terrace for the sundial.
fn middle_at(hill: Hill, climb: F64) -> Point {
  polar(pi + climb * seed_of(hill).sin(), F64(hill.radius()) * (0.14 + 0.08 * climb))
}

fn cut(hill: Hill, level: Int) -> Outline {
  (radius, seed) = (F64(hill.radius()), seed_of(hill))
  if level == 0 { return blob(Point {}, radius, radius, seed, 0.07) }

  climb = (F64(level - 1) / F64(hill.cards - 2)).pow(hill.family.roundness)
  size = radius * (0.77 - 0.45 * climb)
  blob(middle_at(hill, climb), size, size * 1.1, seed + climb * 0.7, 0.07 + 0.04 * climb)
}

// A closed contour that wanders just inside an ellipse, by as much as its roughness allows.
pub fn blob(
  middle: Point,
  south_radius: F64,
  east_radius: F64,
  seed: F64,
  roughness: F64,
) -> Outline {
  corner_count = if south_radius > F64(100 * mm) { 64 } else { 26 }
  Outline(List.filled_by(corner_count, i => {
    angle = 2.0 * pi * F64(i) / F64(corner_count)
    ripple = (3.0 * angle + seed).sin() + 0.5 * (5.0 * angle + 2.0 * seed).sin()
    share = 1.0 - roughness * (1.5 + ripple)
    south = polar(angle, south_radius * share).south
    middle.plus(Point { south, east: polar(angle, east_radius * share).east })
  }))
}

// The angle is in radians, from south towards east.
pub fn polar(angle: F64, length: F64) -> Point {
  Point {
    south: (length * angle.cos()).to_int_clamped(),
    east: (length * angle.sin()).to_int_clamped(),
  }
}
