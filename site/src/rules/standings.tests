test "finishers go by date and then by distance, and the rest come after them" {
  order = ranked([
    Standing { hill: :vic_tor, finish: none, south: 10 },
    Standing { hill: :out_law, finish: last_tick, south: 99 },
    Standing { hill: :bye_law, finish: 7, south: 50 },
    Standing { hill: :any_howe, finish: none, south: 20 },
    Standing { hill: :sun_down, finish: 7, south: 51 },
  ])
  expect order.map(entry => entry.hill) == [:sun_down, :bye_law, :out_law, :any_howe, :vic_tor]
  expect place_of(:sun_down, order) == 1
}

test "a hill finishes at the first tick when its middle is over the line" {
  original = race.run(race.usual_routes())
  tick = standing_of(original, :eider_down, last_tick).finish else panic("it never finishes")
  expect original.pose(:eider_down, tick - 1).at.south < finish_line
  expect original.pose(:eider_down, tick).at.south >= finish_line
  expect standing_of(original, :eider_down, tick - 1).finish is none
  expect standing_of(original, :eider_down, tick).finish == tick
}
