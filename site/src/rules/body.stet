// How a hill stands, and the solids that it's made of. The same solids are drawn and cast shadows.
import math { pi }
import ./contours
import ./hills { Hill }
import ./outline { Outline }
import ./point { Point, at_mm, mm }

pub const card_thickness = 7 * mm
pub const lowest_lift = 32 * mm
pub const highest_lift = 88 * mm
pub const full_frost = 100

// How far the stilts hold the bottom card above the table.
pub type Lift = Int where lowest_lift <= it <= highest_lift
pub type Frost = Int where 0 <= it <= full_frost

// The legs and the village move by how far the hill has walked, so they stop when it does.
pub data Pose { hill: Hill, at: Point, lift: Lift = lowest_lift, walked: Int = 0, frost: Frost = 0 }

// An outline that's drawn out from `base` at the height `low` to `top` at the height `high`.
pub data Solid { outline: read Outline, base: Point, top: Point, low: Int, high: Int }

// The sundial is on the bottom card's south terrace, and is where a hill feels the sun.
pub fn Pose.dial(self) -> Point { @at.plus(Point { south: @hill.radius() * 70 / 100 }) }

pub fn Pose.card_top(self, level: Int) -> Int { @lift + (level + 1) * card_thickness }

pub fn Pose.summit(self) -> Int { @card_top(@hill.cards - 1) }

pub fn Pose.height(self) -> Int { @summit() + tower_height }

// The solid is no taller than the hill, and is inside the square around the hill's circle.
pub spec fn Pose.holds(self, solid: Solid) -> Bool {
  room = @hill.radius() - solid.outline.reach
  solid.low < solid.high <= @height()
    and is_near(solid.base, @at, room)
    and is_near(solid.top, @at, room)
}

// Each of the solid's corners, at its base and at its top, is inside the hill's circle.
spec fn Pose.encircles(self, solid: Solid) -> Bool {
  every corner in solid.outline.corners {
    @is_in_circle(solid.base, corner) and @is_in_circle(solid.top, corner)
  }
}

spec fn Pose.is_in_circle(self, middle: Point, corner: Point) -> Bool {
  (south, east) = (middle.south + corner.south - @at.south, middle.east + corner.east - @at.east)
  south * south + east * east <= @hill.radius() * @hill.radius()
}

// It's enough that the circle has room for a box around the solid, reaching `south` and `east`.
proof fn box_in_circle(pose: Pose, solid: Solid, south: Int, east: Int) {
  require south * south + east * east <= pose.hill.radius() * pose.hill.radius()
  require every end in [solid.base, solid.top] {
    (end.south - pose.at.south).abs() + solid.outline.reach <= south
      and (end.east - pose.at.east).abs() + solid.outline.reach <= east
  }

  claim pose.encircles(solid)

  prove every corner in solid.outline.corners {
    pose.is_in_circle(solid.base, corner) and pose.is_in_circle(solid.top, corner)
  } by {
    squares_grow(solid.base.south + corner.south - pose.at.south, south)
    squares_grow(solid.base.east + corner.east - pose.at.east, east)
    squares_grow(solid.top.south + corner.south - pose.at.south, south)
    squares_grow(solid.top.east + corner.east - pose.at.east, east)
  }
}

proof fn squares_grow(number: Int, most: Int) {
  require -most <= number <= most
  claim number * number <= most * most
}

pub spec fn is_near(a: Point, b: Point, room: Int) -> Bool {
  -room <= a.south - b.south <= room and -room <= a.east - b.east <= room
}

pub fn Pose.solids(self) -> List<Solid> {
  claim every solid in result { @holds(solid) }
  claim every solid in result { @encircles(solid) }

  @stilts() + @cards() + @village()
}

pub fn Pose.cards(self) -> List<Solid> {
  claim every solid in result { @holds(solid) }
  claim every solid in result { @encircles(solid) }

  List.filled_by(@hill.cards, level => {
    (outline, high) = (contours.card(@hill, level), @card_top(level))
    Solid { outline, base: @at, top: @at, low: high - card_thickness, high }
  })
}

const dowel = square(2 * mm)

const hips: List<List<Point>> = Hill.all.map(hill => {
  legs = hill.family.legs
  List.filled_by(
    legs,
    i => contours.polar(pi * F64(2 * i + 1) / F64(legs), F64(hill.radius()) * 0.7),
  )
})

// Each foot stays planted for one stride, and is swung forward during the next.
pub fn Pose.stilts(self) -> List<Solid> {
  claim every solid in result { @holds(solid) }
  claim every solid in result { @encircles(solid) }

  (legs, stride) = (@hill.family.legs, @hill.family.stride * mm)
  List.filled_by(legs, i => {
    lag = if legs % 2 == 0 { i * stride } else { i * 4 * stride / legs }
    phase = (@walked + lag).floor_mod(2 * stride)
    hip = @at.plus(hips[Int(@hill)][i])
    foot = hip.plus(Point { south: (phase - stride).abs() - stride / 2 })
    stilt = Solid {
      outline: dowel,
      base: foot,
      top: hip,
      low: max(0, -wave(phase, stride, 5 * mm)),
      high: @lift,
    }

    spec offset = hips[Int(@hill)][i]
    proof box_in_circle(
      self,
      stilt,
      offset.south.abs() + stride / 2 + dowel.reach,
      offset.east.abs() + dowel.reach,
    )
    stilt
  })
}

const cottage = square(450)
const tower = square(330)
const tower_height = 20 * mm
const plots: List<Point> = [at_mm(-10, 8), at_mm(6, 11), at_mm(-7, -9), at_mm(9, -5)]

// The village has three cottages and a church tower. It sways more on longer stilts.
pub fn Pose.village(self) -> List<Solid> {
  claim every solid in result { @holds(solid) }
  claim every solid in result { @encircles(solid) }

  green = @at.plus(contours.peak(@hill))
  lean = wave(@walked, @hill.family.stride * mm, 12 + @lift / (4 * mm))
  List.filled_by(plots.size, i => {
    is_tower = i == Int(@hill) % 2
    height = if is_tower { tower_height } else { (9 + i % 2 * 2) * mm }
    base = green.plus(plots[i])
    top = base.plus(Point { south: lean * height / 100 })
    outline = if is_tower { tower } else { cottage }
    house = Solid { outline, base, top, low: @summit(), high: @summit() + height }
    proof box_in_circle(self, house, @hill.radius() * 7 / 10, @hill.radius() * 7 / 10)
    house
  })
}

// A sine wave in whole numbers, made of an arch above zero and then one below it.
fn wave(distance: Int, arch: Int, amplitude: Int) -> Int {
  along = distance.floor_mod(arch)
  rise = 4 * amplitude * along * (arch - along) / (arch * arch)
  if distance.floor_mod(2 * arch) < arch { rise } else { -rise }
}

fn square(half: Int) -> Outline {
  Outline(
    [(1, -1), (1, 1), (-1, 1), (-1, -1)].map(
      ((south, east)) => Point { south, east }.scaled(half, 1)
    )
  )
}
