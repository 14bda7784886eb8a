test "a pin goes where it's put, or to the nearest edge of its band" {
  var route = Route.usual(:vic_tor)
  route.move_pin(0, at_mm(600, 100))
  route.move_pin(1, at_mm(0, 5000))
  expect route.pins[..2] == [at_mm(600, 100), at_mm(930, 975)]
  expect route.heading_from(at_mm(500, 300)) == at_mm(100, -200)
  expect route.heading_from(at_mm(590, 100)) == at_mm(340, 875)
  expect route.heading_from(at_mm(2000, 100)).east == 0
}
