import ./point { at_mm }

fn route_with_first_pin(hill: Hill, east: Int) -> Route {
  var route = Route.usual(hill)
  route.move_pin(0, at_mm(730, east))
  route
}

fn sample(letter: Letter) -> Scheme {
  route = route_with_first_pin(:out_law, 345 - 25 * Int(letter))
  Scheme { letter, hill: :out_law, route, outcome: "6th, finished 6 Dec" }
}

test "pins are filed under the first free letter, unless they're usual, kept or the ninth" {
  fresh = route_with_first_pin(:out_law, 900)
  expect filing_for(:out_law, fresh, []) == :under(:a)
  expect filing_for(:out_law, fresh, [sample(:d), sample(:a), sample(:b)]) == :under(:c)
  expect filing_for(:out_law, fresh, Letter.all.map(sample)) == :full
  expect filing_for(:out_law, Route.usual(:out_law), []) == :usual_pins
  expect filing_for(:out_law, sample(:c).route, Letter.all.map(sample)) == :already_kept(:c)
}

test "the same pins are another scheme for another hill" {
  expect filing_for(:vic_tor, sample(:a).route, [sample(:a)]) == :under(:b)
  expect filing_for(:vic_tor, Route.usual(:out_law), []) == :under(:a)
}

test "a scheme reads back just as it was written, and only under its own letter" (
  letter: Letter,
  hill: Hill,
  spots: List<(u16, u16)>,
  outcome: Text,
) {
  var route = Route.usual(hill)
  for i, (south, east) in spots {
    route.move_pin(i % 4, point.Point { south: 4 * Int(south), east: 2 * Int(east) })
  }

  scheme = Scheme { letter, hill, route, outcome }
  for other in Letter.all {
    expect Scheme.read(other, scheme.written()) == if other == letter { some(scheme) } else { none }
  }
}

test "a scheme that was stored by the first version still reads" {
  text = `{"scheme":{"letter":"a","hill":"out_law","route":{"pins":[{"south":73000,"east":34500},`
    + `{"south":109000,"east":64000},{"south":145000,"east":46000},{"south":181000,"east":66000}]},`
    + `"outcome":"6th, finished 6 Dec"},"seal":2548861665}`
  expect Scheme.read(:a, text) == sample(:a)
}

test "a scheme that has lost any character, or had one changed, is ignored" {
  text = sample(:a).written()
  for at in 0..text.size {
    for slip in ["", "0", "5", "b", "\""] {
      damaged = "{text[..at]}{slip}{text[at + 1..]}"
      expect damaged == text or Scheme.read(:a, damaged) is none
    }
  }
}
