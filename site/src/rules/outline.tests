import ./point { at_mm }

fn square() -> Outline {
  Outline([at_mm(1, -1), at_mm(1, 1), at_mm(-1, 1), at_mm(-1, -1)])
}

type Nearby = Int where -900 <= it <= 900

expect not fills([], Point {})

test "a square that slides north covers a rectangle" (south: Nearby, east: Nearby) {
  is_covered = square().sweeps_over(at_mm(0, 0), at_mm(-5, 0), Point { south, east })
  expect is_covered == (-600 <= south < 100 and -100 <= east < 100)
}

test "a slanting sweep leaves the corners of its box uncovered" {
  (near, far) = (at_mm(0, 0), at_mm(-10, 10))
  expect square().sweeps_over(near, far, at_mm(-5, 5))
  expect not square().sweeps_over(near, far, at_mm(-9, 1))
  expect not square().sweeps_over(near, far, at_mm(-1, 9))
}

test "a notch is covered only if the shape slides across it" {
  notched = Outline([at_mm(9, -9), at_mm(0, 0), at_mm(9, 9), at_mm(-9, 9), at_mm(-9, -9)])
  expect not notched.sweeps_over(at_mm(0, 0), at_mm(-20, 0), at_mm(5, 0))
  expect notched.sweeps_over(at_mm(0, 0), at_mm(0, 20), at_mm(5, 0))

  // Both horns pass over this spot, so the even-odd rule would leave a hole here.
  expect notched.sweeps_over(at_mm(0, 0), at_mm(0, 40), at_mm(5, 20))
}
