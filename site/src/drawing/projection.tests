test "a point of the table is found again from where it's drawn" (south: i32, east: i32) {
  expect unproject(project(Point { south, east })) == Point { south, east }
}
