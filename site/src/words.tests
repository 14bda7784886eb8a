import ./rules/point { at_mm }

test "a hill's activity is put into words, and being frozen or blocked comes first" {
  pose = Pose { hill: :vic_tor, at: at_mm(100, 100) }
  expect activity(pose, :out_law, none, :peer(:bye_law)) == "frozen by Out Law"
  expect activity(pose, none, :any_howe, :peer(:bye_law)) == "blocked by Any Howe"
  expect activity(Pose { ..pose, frost: 1 }, none, :any_howe, :march) == "blocked by Any Howe"
  expect activity(pose, none, none, :peer(:bye_law)) == "peering over Bye Law"
  expect activity(pose, none, none, :swerve(:bye_law)) == "dodging Bye Law"
  expect activity(pose, none, none, :spite(:impos_tor)) == "spiting Impos Tor"
  expect activity(pose, none, none, :march) == "in the sun"
  expect activity(Pose { ..pose, frost: 1 }, none, none, :march) == "thawing"
  expect activity(Pose { ..pose, at: terrain.meres[0].middle }, none, none, :march) == "wading"
}

expect outcome(Standing { hill: :vic_tor, finish: none, south: 203_999 }) == "1 mm short"
expect [1, 20, 247].map(days) == ["0.05 days", "1.00 days", "12.35 days"]
expect [1, 2, 3, 4, 11, 12].map(ordinal) == ["1st", "2nd", "3rd", "4th", "11th", "12th"]
expect [87, 0, -1, -293].map(change_in_days) == ["+4.35", "0.00", "−0.05", "−14.65"]
