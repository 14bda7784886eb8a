import ./standings { standings }
import ./terrain

test "every hill starts in the sun, and gets past its first pin" {
  race = run(usual_routes())
  for hill in Hill.all {
    expect race.thief(hill, 0) is none
    expect race.pose(hill, last_tick).at.south > Route.usual(hill).pins[0].south
  }
}

test "the original race has some of everything in it" {
  race = run(usual_routes())
  var swerves = 0, peers = 0, cousins_caught = 0, frozen = 0
  for tick in 0..=last_tick {
    for hill in Hill.all {
      (pose, intent) = (race.pose(hill, tick), race.intent(hill, tick))
      if intent is :swerve(_) { swerves += 1 }
      if intent is :peer(_) and pose.lift == body.highest_lift { peers += 1 }
      if intent is :spite(cousin) and race.thief(cousin, tick) == hill { cousins_caught += 1 }
      if pose.frost == body.full_frost { frozen += 1 }
    }
  }

  expect [swerves, peers, cousins_caught, frozen].all(ticks => ticks > 7 * season.ticks_per_day)
}

test "the original race has a close finish, and most hills get home" {
  finishes = standings(run(usual_routes()), last_tick).filter_map(entry => entry.finish)
  expect finishes.size >= 9
  expect finishes[2] - finishes[0] <= 4 * season.ticks_per_day
}

test "pins at the far corners of their bands still give a race, which stays on the table" {
  set_time_limit(120s)
  ward = each(Hill.all)
  easts = each([0, 0, 0, 0], [9999, 9999, 9999, 9999], [0, 9999, 0, 9999])
  var routes = usual_routes()
  for i, east in easts {
    routes[Int(ward)].move_pin(i, point.at_mm(9999 - east, east))
  }

  race = run(routes)
  expect race.fields.all(
    field => field.poses.all(it => terrain.is_on_table(it.at, it.hill.radius()))
  )
  expect race.fields[last_tick].poses.any(it => it.at.south >= terrain.finish_line)
}
