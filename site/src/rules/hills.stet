// The twelve hills. Tor, Law, Down and Howe are all old words for a hill.
import json { Json }
import ./point { mm }

// What a hill likes to do about a shadow: raise its stilts, go round it, or cast one of its own.
pub table Temper | habit: Str {
  nosy           | "Cranks up its stilts to peer over a rival."
  nimble         | "Swerves for the light."
  spiteful       | "Steps in front of its cousins."
}

// Cousins are cut from the same card, and share a gait and a profile. A stride is in millimeters,
// and a roundness above 1 makes a dome where one below it makes a peak.
pub table Family | legs: Int | stride: Int | roundness: F64 {
  tor            | 4         | 26          | 0.65
  law            | 3         | 24          | 1.0
  down           | 6         | 15          | 1.7
  howe           | 5         | 19          | 1.25
}

// It's a handicap race, in which the tall, slow hills start in front. A girth is a radius in
// millimeters, and a pace is how far the hill goes in a tick when nothing hinders it.
pub table Hill | title: Str | family: Family | temper: Temper | cards: Int | girth: Int
    | pace: Int {
  vic_tor     | "Vic Tor"     | :tor  | :spiteful | 10 | 69 | 122
  sods_law    | "Sod’s Law"   | :law  | :spiteful | 9  | 71 | 97
  eider_down  | "Eider Down"  | :down | :nosy     | 8  | 73 | 94
  know_howe   | "Know Howe"   | :howe | :spiteful | 9  | 68 | 132
  impos_tor   | "Impos Tor"   | :tor  | :nimble   | 9  | 63 | 144
  bye_law     | "Bye Law"     | :law  | :nosy     | 8  | 65 | 145
  sun_down    | "Sun Down"    | :down | :spiteful | 7  | 69 | 129
  some_howe   | "Some Howe"   | :howe | :nosy     | 7  | 64 | 137
  specta_tor  | "Specta Tor"  | :tor  | :nosy     | 8  | 59 | 163
  out_law     | "Out Law"     | :law  | :nimble   | 7  | 60 | 160
  tumble_down | "Tumble Down" | :down | :nimble   | 6  | 64 | 160
  any_howe    | "Any Howe"    | :howe | :nimble   | 6  | 59 | 156
}

Hill is Json

pub const hill_count = 12

// The whole hill stays inside a circle of this radius, from its feet to its village.
pub fn Hill.radius(self) -> Int { @girth * mm }

pub fn Hill.is_cousin_of(self, other: Hill) -> Bool { self != other and @family == other.family }
