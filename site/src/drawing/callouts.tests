type Across = Int where 0 <= it <= 1000

test "notes never overlap or leave the view" (wanted: List<Across>) {
  lefts = spread(wanted[..min(wanted.size, most_notes)].map(it => Int(it)))
  expect lefts.all(left => 0 <= left and left + note_width <= 1000)
  for i in 1..lefts.size { expect lefts[i - 1] + note_width <= lefts[i] }
}

test "the longest thefts that are in view get the notes" {
  callouts = List.filled_by(12, i => Callout {
    number: i + 1,
    theft: Theft { thief: :vic_tor, first: 0, last: 99, ticks: i + 1 },
    scene: Spot { x: 50.0 + 100.0 * F64(i) },
  })

  shown = arranged(callouts, Camera { middle: Spot { x: 500.0 }, width: 1000.0 })
  expect shown.map(it => it.number) == [4, 5, 6, 7, 8, 9, 10]
}

test "thefts that began in one place are noted in their own order" {
  callouts = List.filled_by(3, i => Callout {
    number: i + 1,
    theft: Theft { thief: :vic_tor, first: 0, last: 99, ticks: i + 1 },
    scene: Spot {},
  })

  expect arranged(callouts, Camera { middle: Spot {}, width: 1000.0 }).map(it => it.number)
    == [1, 2, 3]
}
