// A kept attempt: how it gets its letter, and how it's written down.
import crc
import json { Json }
import ./hills { Hill }
import ./route { Route }

pub table Letter | title: Str {
  a              | "A"
  b              | "B"
  c              | "C"
  d              | "D"
  e              | "E"
  f              | "F"
  g              | "G"
  h              | "H"
}

Letter is Json

// The hill's result is kept with its pins, since a race takes too long to run for each row.
pub data Scheme { key letter: Letter, hill: Hill, route: Route, outcome: Text }
Scheme is Json

pub type Filing = under(Letter) | usual_pins | already_kept(Letter) | full

// The letter that these pins would be kept under, or the reason that they can't be.
pub fn filing_for(hill: Hill, route: Route, kept: [Scheme]) -> Filing {
  spec is_usual = route == Route.usual(hill)
  spec is_kept = any scheme in kept { scheme.hill == hill and scheme.route == route }
  claim match result {
    :usual_pins => is_usual
    :already_kept(letter) => any scheme in kept {
      scheme.letter == letter and scheme.hill == hill and scheme.route == route
    }
    :full => every letter: Letter { is_taken(letter, kept) }
    :under(letter) => not is_usual
      and not is_kept
      and every earlier: Letter { Int(earlier) >= Int(letter) or is_taken(earlier, kept) }
  }

  // A new scheme never takes the place of a kept one.
  claim every scheme in kept { result != :under(scheme.letter) }

  if route == Route.usual(hill) { return :usual_pins }
  if kept.first_where(it => it.hill == hill and it.route == route) is some(twin) {
    return :already_kept(twin.letter)
  }

  free = Letter.all.first_where(letter => not kept.any(it => it.letter == letter)) else return :full
  :under(free)
}

spec fn is_taken(letter: Letter, kept: [Scheme]) -> Bool {
  any scheme in kept { scheme.letter == letter }
}

// A damaged pin may still be in its band, and a damaged result may still read well, so a checksum
// is stored beside them.
data Sealed { scheme: Scheme, seal: u32 }
Sealed is Json { is_saved = true }

// If this changes, every scheme that anyone has kept will count as damaged.
fn seal_of(scheme: Scheme) -> u32 {
  pins = scheme.route.pins.map(pin => "{pin.south},{pin.east}").join(" ")
  crc.crc32(0, "{scheme.letter.name} {scheme.hill.name} {pins} {scheme.outcome}")
}

pub fn Scheme.written(self) -> Text { json.encode(Sealed { scheme: self, seal: seal_of(self) }) }

// Gives none if the text that's stored for this letter is damaged.
pub fn Scheme.read(letter: Letter, text: Str) -> Scheme? {
  claim if result is some(scheme) { scheme.letter == letter }

  Sealed { scheme, seal } = try json.try_decode<Sealed>(text)
  if scheme.letter == letter and seal == seal_of(scheme) { scheme } else { none }
}
