import ./body { highest_lift }
import ./point { at_mm }

// Vic Tor's radius is 69 mm, and Any Howe's is 59 mm.
fn pair(south: Int, east: Int) -> Field? {
  Field.of(429, [
    Pose { hill: :vic_tor, at: at_mm(1000, 500) },
    Pose { hill: :any_howe, at: at_mm(south, east) },
  ])
}

fn after(field: Field?, first: Move, second: Move) -> List<Pose> {
  (field else panic("the hills overlap")).after([first, second]).poses
}

expect pair(1000, 372) is not none
expect pair(1000, 373) is none
expect pair(1000, 58) is none

test "a sunlit hill walks and cranks, while a shaded one only gathers frost" {
  move = Move { steps: [at_mm(1, 0)], lift: highest_lift }
  expect after(pair(865, 500), move, move) == [
    Pose { hill: :vic_tor, at: at_mm(1001, 500), lift: lowest_lift + 150, walked: mm },
    Pose { hill: :any_howe, at: at_mm(865, 500), frost: 12 },
  ]
}

test "when two hills want the same gap, the second takes its next choice" {
  poses = after(
    pair(1000, 370),
    Move { steps: [at_mm(0, -2)] },
    Move { steps: [at_mm(0, 2), at_mm(2, 0)] },
  )
  expect poses.map(pose => pose.at) == [at_mm(1000, 498), at_mm(1002, 370)]
}

test "a hill that has no other choice takes what's left of the gap" {
  poses = after(pair(1000, 369), Move { steps: [at_mm(2, -2)] }, Move { steps: [at_mm(2, 2)] })
  expect poses.map(pose => pose.at) == [at_mm(1002, 498), at_mm(1001, 370)]
}

test "a hill that would be left no room at all goes first" {
  poses = after(
    pair(1000, 370),
    Move { steps: [at_mm(2, -2), at_mm(2, 0)] },
    Move { steps: [at_mm(2, 2)] },
  )
  expect poses.map(pose => pose.at) == [at_mm(1002, 500), at_mm(1002, 372)]
}

test "a hill can't leap, or walk off the table" {
  poses = after(pair(1000, 59), Move { steps: [at_mm(4, 0)] }, Move { steps: [at_mm(0, -1)] })
  expect poses.map(pose => pose.at) == [at_mm(1000, 500), at_mm(1000, 59)]
}

test "a hill that's nearer by four millionths of a millimeter is still the nearer" {
  ahead = [
    Pose { hill: :impos_tor, at: Point { south: 138_141, east: 57_818 } },
    Pose { hill: :some_howe, at: Point { south: 143_137, east: 72_660 } },
  ]
  expect nearest_ahead(Point { south: 130_469, east: 68_573 }, ahead) == :some_howe
}

test "a distance can be measured from one corner of the table to the other" {
  far = Pose {
    hill: :any_howe,
    at: Point { south: terrain.table_length, east: terrain.table_width },
  }

  expect distance_to_edge(Point {}, far) / fineness / mm == 2711 - 59
}
