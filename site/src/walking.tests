// Watches for a hill that stands in the sun, and for what the list says of it.
import ./helpers/races { rerouted_race }
import ./rules/body { Pose }
import ./rules/field { Field, Move }
import ./rules/hills { Hill }
import ./rules/point { Point, at_mm, mm }
import ./rules/race { Race, run, usual_routes }
import ./rules/route { Route }
import ./rules/season { Tick, last_tick, ticks_per_day }
import ./rules/standings { Standing }
import ./rules/tactics { move_for, plan_for, speed_of }
import ./rules/terrain { finish_line, is_on_table }
import ./words

// The first hill does as it would in a race, and the others stay where they are.
fn next(field: Field) -> Field {
  walker = field.poses[0]
  var moves = List.filled(field.poses.size, Move {})
  moves[0] = move_for(walker, plan_for(walker, Route.usual(walker.hill), field), field)
  field.after(moves)
}

fn field_of(tick: Tick, places: [(Hill, Point)]) -> Field {
  Field.of(tick, places.map(((hill, at)) => Pose { hill, at })) else panic("the hills overlap")
}

// On 10 November, Any Howe stands between Out Law and its next pin.
fn with_a_neighbor_in_the_way() -> Field {
  field_of(1400, [
    (:out_law, Point { south: 99_368, east: 50_108 }),
    (:any_howe, Point { south: 107_126, east: 59_175 }),
    (:tumble_down, Point { south: 89_819, east: 58_246 }),
  ])
}

test "a sunlit hill with room to the south-west moves, though its pin is to the south-east" {
  field = with_a_neighbor_in_the_way()
  expect Route.usual(:out_law).pins[1] == at_mm(1090, 640) and field.thieves[0] is none
  expect next(field).poses[0].at != field.poses[0].at
  expect field.blocker(0, next(field)) is none
}

test "a hill walks round its neighbor without a pause, and then takes up its route" {
  var field = with_a_neighbor_in_the_way()
  for _ in 0..10 * ticks_per_day {
    before = replace(edit field, next(field))
    expect field.poses[0].at.south > before.poses[0].at.south
  }

  // It's now past Any Howe, and makes straight for its third pin.
  (at, pin) = (field.poses[0].at, at_mm(1450, 460))
  expect at.south > field.poses[1].at.south
  expect next(field).poses[0].at == at.plus(pin.minus(at).with_length(Hill.out_law.pace))
}

// On 22 September, Any Howe just touches Out Law on one side, and Specta Tor is on the other.
fn hemmed_in(specta_tor: Point) -> Field {
  field_of(420, [
    (:out_law, at_mm(1000, 500)),
    (:any_howe, at_mm(1056, 605)),
    (:specta_tor, specta_tor),
  ])
}

test "a hill that's hemmed in waits, blocked by the nearer hill, with no frost and no thief" {
  var field = hemmed_in(at_mm(1057, 395))
  for _ in 0..ticks_per_day {
    expect field.blocker(0, next(field)) == :any_howe and field.thieves[0] is none
    field = next(field)
    expect field.poses[0].at == at_mm(1000, 500) and field.poses[0].frost == 0
  }
}

test "of two hills that are as near, the one that's listed first on 1 September is blamed" {
  field = hemmed_in(at_mm(1056, 395))
  expect field.blocker(0, next(field)) == :specta_tor
  nearly = hemmed_in(Point { south: 105_601, east: 39_500 })
  expect nearly.blocker(0, next(nearly)) == :any_howe
}

test "the blame goes by the edges of the circles, and never to a hill that's level or behind" {
  field = field_of(420, [
    (:out_law, at_mm(1000, 500)),
    (:specta_tor, at_mm(881, 500)),    // It touches from behind.
    (:tumble_down, at_mm(1000, 376)),  // It touches, and is level.
    (:any_howe, at_mm(1300, 500)),     // Its middle is 300 mm away, and its edge 181 mm.
    (:eider_down, at_mm(1186, 748)),   // Its middle is 310 mm away, and its edge 177 mm.
  ])
  expect field.blocker(0, field.after(List.filled(5, Move {}))) == :eider_down
}

test "a leader that waits while another hill passes it blames that one" {
  field = field_of(420, [
    (:out_law, at_mm(1850, 60)),
    (:specta_tor, Point { south: 184_999, east: 17_941 }),
    (:any_howe, at_mm(1731, 60)),  // It's nearer, but stays behind.
  ])
  passing = Move { steps: [Point { south: 157, east: -42 }] }
  expect field.blocker(0, field.after([Move {}, passing, Move {}])) == :specta_tor
}

// A plain model of the blame, which measures in floats from one circle's edge to the other's.
fn nearest_further_south(pose: Pose, field: Field) -> Hill? {
  var nearest: Hill? = none, least_gap = 0.0
  for other in field.poses {
    (south, east) = (F64(other.at.south - pose.at.south), F64(other.at.east - pose.at.east))
    gap = (south * south + east * east).sqrt() - F64(pose.hill.radius() + other.hill.radius())
    if south > 0.0 and (nearest is none or gap < least_gap) {
      nearest = other.hill
      least_gap = gap
    }
  }

  nearest
}

fn has_a_way_south(pose: Pose, field: Field) -> Bool {
  radius = pose.hill.radius()
  others = field.poses.filter(it => it.hill != pose.hill)
  [0, 100, -100].any(east => {
    spot = pose.at.plus(at_mm(100, east).with_length(speed_of(pose)))
    is_on_table(spot, radius)
      and others.all(it => spot.minus(it.at).length_squared() >= (it.hill.radius() + radius).pow(2))
  })
}

// Each hill at the west edge has a neighbor whose step would leave it no room at all.
test "two hills that would be crowded out at the same tick both move" {
  field = field_of(429, [
    (:specta_tor, Point { south: 184_999, east: 17_941 }),
    (:out_law, at_mm(1850, 60)),
    (:tumble_down, Point { south: 120_004, east: 18_240 }),
    (:any_howe, at_mm(1200, 59)),
  ])
  moves = field.poses.map(pose => {
    var route = Route.usual(pose.hill)
    route.move_pin(2, at_mm(1450, 116))
    route.move_pin(3, at_mm(1970, 75))
    move_for(pose, plan_for(pose, route, field), field)
  })

  for i, pose in field.poses {
    expect field.thieves[i] is none and has_a_way_south(pose, field)
    expect field.after(moves).poses[i].at.south > pose.at.south
  }
}

fn expect_a_reason_for_every_stop(race: Race) {
  for field in race.fields[..last_tick] {
    for pose in field.poses.filter(it => it.at.south < finish_line) {
      entry = Standing { hill: pose.hill, finish: none, south: pose.at.south }
      doing = words.status(entry, race, field.tick)
      (is_frozen, is_blocked) = (doing.starts_with("frozen by "), doing.starts_with("blocked by "))
      expect is_frozen == (race.thief(pose.hill, field.tick) is not none)
      expect (race.pose(pose.hill, field.tick + 1).at == pose.at) == (is_frozen or is_blocked)
      expect not (is_blocked and has_a_way_south(pose, field))
      if is_blocked {
        blamed = nearest_further_south(pose, field)
          else nearest_further_south(pose, race.fields[field.tick + 1])
        expect blamed.map(hill => "blocked by {hill.title}") == doing
      }
    }
  }
}

test "a racing hill keeps its place just when it reads as frozen, or as blocked with no way south" {
  (ward, nudge) =
    each((Hill.vic_tor, Point {}), (Hill.vic_tor, at_mm(-25, 0)), (Hill.tumble_down, at_mm(0, 25)))
  expect_a_reason_for_every_stop(rerouted_race(ward, 1, nudge))
}

// A hill may double back when it changes its plan or meets a neighbor, but not over and over.
fn expect_no_shuffling(race: Race) {
  for hill in Hill.all {
    steps = List.filled_by(
      last_tick,
      tick => race.pose(hill, tick + 1).at.minus(race.pose(hill, tick).at),
    )
    var previous = Point {}, doubled_back = List<Int>()
    for tick, step in steps {
      if step.south * previous.south + step.east * previous.east < 0 { doubled_back.push(tick) }
      if step != Point {} { previous = step }
    }

    // Half a day has parts of two plans, and each may turn a hill once and then back.
    for i in 4..doubled_back.size {
      expect doubled_back[i] - doubled_back[i - 4] >= ticks_per_day / 2
    }
  }
}

test "a hill that tacks through a gap, in and out of shadow, doesn't keep it up" {
  var routes = usual_routes()
  for i, pin in [at_mm(737, 759), at_mm(1096, 759), at_mm(1457, 759), at_mm(1810, 75)] {
    routes[Int(Hill.specta_tor)].move_pin(i, pin)
  }

  expect_no_shuffling(run(routes))
}

test "the list names the nearer hill, in a race where two are all but tied" {
  var routes = usual_routes()
  for i, pin in [at_mm(748, 973), at_mm(1108, 973), at_mm(1464, 968), at_mm(1810, 75)] {
    routes[Int(Hill.impos_tor)].move_pin(i, pin)
  }

  // Some Howe's edge is 0.109651 mm from Sun Down's, and Impos Tor's is 0.109655 mm from it.
  race = run(routes)
  expect race.blocker(:sun_down, 1825) == :some_howe
  expect_a_reason_for_every_stop(race)
}

// The claims would let a sunlit hill creep, or keep its full pace on long stilts.
fn expect_a_fair_pace(race: Race) {
  for field in race.fields[..last_tick] {
    for pose in field.poses.filter(it => race.thief(it.hill, field.tick) is none) {
      step = race.pose(pose.hill, field.tick + 1).at.minus(pose.at).length_squared().isqrt()
      speed = speed_of(pose)
      least = if race.intent(pose.hill, field.tick) is :spite(_) { speed / 2 } else { speed }
      expect step <= speed and (step >= least - 2 or is_cramped(pose, field))
    }
  }
}

// The table's edge or another hill is within two of the longest steps.
fn is_cramped(pose: Pose, field: Field) -> Bool {
  reach = pose.hill.radius() + 6 * mm
  not is_on_table(pose.at, reach)
    or field.poses.any(
      it => it.hill != pose.hill
        and it.at.minus(pose.at).length_squared() < (reach + it.hill.radius()).pow(2)
    )
}

type Along = Int where -160 <= it <= 160
type Across = Int where 75 <= it <= 975

test "wherever the pins are, no hill shuffles or stops without a reason" (
  ward: Hill,
  pins: [(Along, Across); 4],
) {
  set_time_limit(120s)
  var routes = usual_routes()
  for i, (along, across) in pins {
    routes[Int(ward)].move_pin(i, at_mm(730 + 360 * i + along, across))
  }

  race = run(routes)
  expect_no_shuffling(race)
  expect_a_reason_for_every_stop(race)
}

test "a hill with room walks at the pace that its stilts, its frost and the water leave it" {
  ward = each(Hill.all)
  var routes = usual_routes()
  routes[Int(ward)].move_pin(1, at_mm(1090, 80 * Int(ward)))
  expect_a_fair_pace(run(routes))
}
