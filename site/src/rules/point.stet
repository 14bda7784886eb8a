import json { Json }

// Lengths are whole hundredths of a millimeter, so a race comes out the same on every machine.
pub const mm = 100

// A place on the table, measured from its north-west corner, or a step from one place to another.
pub data Point { south: Int = 0, east: Int = 0 }
Point is Json

pub fn at_mm(south: Int, east: Int) -> Point { Point { south: south * mm, east: east * mm } }

pub fn Point.plus(self, other: Point) -> Point {
  Point { south: @south + other.south, east: @east + other.east }
}

pub fn Point.minus(self, other: Point) -> Point {
  Point { south: @south - other.south, east: @east - other.east }
}

// Multiplies by a fraction, and rounds towards zero.
pub fn Point.scaled(self, times: Int, over: Int) -> Point {
  claim if 0 <= times <= over {
    min(0, @south) <= result.south <= max(0, @south)
      and min(0, @east) <= result.east <= max(0, @east)
  }

  Point { south: @south * times / over, east: @east * times / over }
}

pub fn Point.length_squared(self) -> Int { @south * @south + @east * @east }

// The same direction at another length. A step of nothing has no direction, and stays as it is.
pub fn Point.with_length(self, length: Int) -> Point {
  own_length = @length_squared().isqrt()
  if own_length == 0 { self } else { @scaled(length, own_length) }
}
