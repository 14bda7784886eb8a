expect thefts_in([none, none]) == []
expect worst_thief([]) is none

test "a thief that soon comes back is still on the same theft" {
  expect thefts_in([none, :vic_tor, :out_law, none, :vic_tor]) == [
    Theft { thief: :vic_tor, first: 1, last: 4, ticks: 2 },
    Theft { thief: :out_law, first: 2, last: 2, ticks: 1 },
  ]
}

test "thefts that are days apart are listed apart, and are added up to find the worst thief" {
  var record: List<Hill?> = [:out_law, :out_law, :out_law, :vic_tor, :vic_tor]
  record.grow_by(60, none)
  record.grow_by(2, :vic_tor)
  thefts = thefts_in(record)
  expect thefts.map(theft => theft.ticks) == [3, 2, 2]
  expect worst_thief(thefts) == :vic_tor
}
