// Where each hill starts, and the pins that it steers by.
import json { Json }
import ./hills { Hill }
import ./point { Point, at_mm, mm }
import ./terrain

pub const pin_count = 4
pub type PinIndex = Int where 0 <= it < pin_count

// Each pin has its own band across the table, so a route always leads south.
pub type Route { pub readonly pins: List<Point> }
  claim @pins.size == pin_count
  claim every index in 0..pin_count { is_in_band(index, @pins[index]) }

// A saved route is tested against those claims as it's read.
pub Route is Json

// A band's north-west and south-east corners.
pub fn band(index: PinIndex) -> (Point, Point) {
  middle = 730 + 360 * index
  (at_mm(middle - 160, 75), at_mm(middle + 160, 975))
}

spec fn is_in_band(index: PinIndex, pin: Point) -> Bool {
  (low, high) = band(index)
  low.south <= pin.south <= high.south and low.east <= pin.east <= high.east
}

pub proof fn leads_south_on_the_table(route: Route, hill: Hill) {
  claim every i in 1..pin_count { route.pins[i - 1].south < route.pins[i].south }
  claim every pin in route.pins {
    terrain.is_on_table(pin, hill.radius()) and pin.south < terrain.finish_line
  }
}

fn nearest_in_band(index: PinIndex, spot: Point) -> Point {
  (low, high) = band(index)
  Point {
    south: spot.south.clamp(low.south, high.south),
    east: spot.east.clamp(low.east, high.east),
  }
}

pub fn Route.move_pin(edit self, index: PinIndex, spot: Point) {
  claim if is_in_band(index, spot) { @pins[index] == spot }
  claim every i, pin in old @pins { i == index or @pins[i] == pin }

  @pins[index] = nearest_in_band(index, spot)
}

// The way to the next pin, or due south after the last one.
pub fn Route.heading_from(self, spot: Point) -> Point {
  pin = @pins.first_where(it => it.south > spot.south + 20 * mm) else return at_mm(100, 0)
  pin.minus(spot)
}

// The hills start in three staggered ranks of four.
pub fn start_of(hill: Hill) -> Point {
  (rank, file) = (Int(hill) / 4, Int(hill) % 4)
  at_mm(440 - 160 * rank, 105 + 240 * file + 120 * (rank % 2))
}

// How far east each pin is, in millimeters, until someone moves it.
table usual_easts(hill: Hill) -> [Int; 4] {
  :vic_tor     => [370, 420, 510, 570]
  :sods_law    => [500, 560, 730, 590]
  :eider_down  => [630, 670, 820, 840]
  :know_howe   => [760, 750, 700, 610]
  :impos_tor   => [410, 290, 520, 390]
  :bye_law     => [470, 510, 580, 660]
  :sun_down    => [610, 690, 750, 890]
  :some_howe   => [820, 700, 700, 620]
  :specta_tor  => [300, 390, 460, 300]
  :out_law     => [420, 640, 460, 660]
  :tumble_down => [480, 610, 780, 840]
  :any_howe    => [740, 580, 560, 600]
}

pub fn Route.usual(hill: Hill) -> Route {
  easts = usual_easts(hill)
  Route { pins: List.filled_by(pin_count, i => nearest_in_band(i, at_mm(730 + 360 * i, easts[i]))) }
}
