// The twelve hills. Tor, Law, Down and Howe are all old words for a hill.
import ./point { mm }

// What a hill likes to do about a shadow: raise its stilts, go round it, or cast one of its own.
pub table Temper | habit: Str {
  nosy           | "Cranks up its stilts to peer over a rival."
  nimble         | "Swerves for the light."
  spiteful       | "Steps in front of its cousins."
}

// Cousins are cut from the same card, and share a gait. A stride is in millimeters.
pub table Family | legs: Int | stride: Int | material: Str {
  tor            | 4         | 22          | "grayboard"
  law            | 3         | 20          | "cork"
  down           | 6         | 13          | "green mountboard"
  howe           | 5         | 16          | "manila"
}

// It's a handicap race, in which the tall, slow hills start in front. A girth is a radius in
// millimeters, and a pace is how far the hill goes in a tick when nothing hinders it.
pub table Hill | title: Str | family: Family | temper: Temper | cards: Int | girth: Int
    | pace: Int {
  vic_tor     | "Vic Tor"     | :tor  | :spiteful | 10 | 58 | 110
  sods_law    | "Sod’s Law"   | :law  | :spiteful | 9  | 60 | 112
  eider_down  | "Eider Down"  | :down | :nosy     | 8  | 62 | 105
  know_howe   | "Know Howe"   | :howe | :spiteful | 9  | 57 | 111
  impos_tor   | "Impos Tor"   | :tor  | :nimble   | 9  | 52 | 130
  bye_law     | "Bye Law"     | :law  | :nosy     | 8  | 54 | 132
  sun_down    | "Sun Down"    | :down | :spiteful | 7  | 58 | 135
  some_howe   | "Some Howe"   | :howe | :nosy     | 7  | 53 | 132
  specta_tor  | "Specta Tor"  | :tor  | :nosy     | 8  | 48 | 155
  out_law     | "Out Law"     | :law  | :nimble   | 7  | 49 | 152
  tumble_down | "Tumble Down" | :down | :nimble   | 6  | 53 | 155
  any_howe    | "Any Howe"    | :howe | :nimble   | 6  | 48 | 157
}

pub const hill_count = 12

// The whole hill stays inside a circle of this radius, from its feet to its village.
pub fn Hill.radius(self) -> Int { @girth * mm }

pub fn Hill.is_cousin_of(self, other: Hill) -> Bool { self != other and @family == other.family }
