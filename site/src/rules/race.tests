test "every hill starts in the sun, and gets past its first pin" {
  race = run(usual_routes())
  for hill in Hill.all {
    expect race.thief(hill, 0) is none
    expect race.pose(hill, last_tick).at.south > Route.usual(hill).pins[0].south
  }
}
