// The table. Its terrain is all flat, so that nothing but a hill casts a shadow.
import ./contours
import ./outline { Outline }
import ./point { Point, at_mm, mm }

pub const table_length = 2500 * mm
pub const table_width = 1050 * mm
pub const finish_line = 2040 * mm

pub data Mere { name: Text, middle: Point, shore: Outline }

pub const meres: List<Mere> = [
  mere("Mere Formality", at_mm(860, 175), 190, 150),
  mere("Mere Detail", at_mm(1010, 875), 220, 160),
  mere("Mere Trifle", at_mm(1560, 250), 230, 185),
]

fn mere(name: Str, middle: Point, south_radius: Int, east_radius: Int) -> Mere {
  seed = F64(middle.south / mm)
  Mere {
    name,
    middle,
    shore: contours.blob(Point {}, F64(south_radius * mm), F64(east_radius * mm), seed, 0.07),
  }
}

pub fn is_water(spot: Point) -> Bool {
  meres.any(it => it.shore.sweeps_over(it.middle, it.middle, spot))
}

pub fn is_on_table(spot: Point, margin: Int) -> Bool {
  margin <= spot.south <= table_length - margin and margin <= spot.east <= table_width - margin
}
