import random
import ./body { Lift, highest_lift, lowest_lift }
import ./point { at_mm, mm }
import ./race { run, usual_routes }
import ./season { last_tick }

const leader = Pose { hill: :vic_tor, at: at_mm(1000, 500) }

// The sun is due south at this tick, and a shadow is 2.36 times as long as its post.
const equinox = 429

fn follower(south: Int, east: Int) -> Pose { Pose { hill: :any_howe, at: at_mm(south, east) } }

test "a shadow falls on a pursuer, and not on a hill that's beside or ahead" {
  expect thief_of(follower(860, 500), [leader], equinox) == :vic_tor
  expect thief_of(follower(860, 400), [leader], equinox) is none
  expect thief_of(follower(1140, 500), [leader], equinox) is none
}

test "a gap that's safe in September is too small in December" {
  expect thief_of(follower(700, 500), [leader], equinox) is none
  expect thief_of(follower(700, 550), [leader], 2000) == :vic_tor
}

test "long stilts lift a hill out of a shadow" {
  expect thief_of(follower(820, 500), [leader], equinox) == :vic_tor
  expect thief_of(Pose { ..follower(820, 500), lift: highest_lift }, [leader], equinox) is none
}

test "of two thieves, the nearer is blamed" {
  between = Pose { hill: :sods_law, at: at_mm(880, 524) }
  expect thief_of(follower(750, 543), [leader], 2000) == :vic_tor
  expect thief_of(follower(750, 543), [leader, between], 2000) == :sods_law
  expect thief_of(follower(750, 543), [between, leader], 2000) == :sods_law
}

test "the nearer thief is blamed though the other's shadow begins closer to the sundial" {
  robbed = Pose { hill: :out_law, at: Point { south: 90_637, east: 51_386 } }
  far = Pose { hill: :sods_law, at: Point { south: 117_234, east: 50_296 }, walked: 84_100 }
  near = Pose {
    hill: :bye_law,
    at: Point { south: 104_172, east: 54_112 },
    lift: highest_lift,
    walked: 87_568,
  }

  expect thief_of(robbed, [far], 900) == :sods_law and thief_of(robbed, [near], 900) == :bye_law
  expect thief_of(robbed, [far, near], 900) == :bye_law
}

// A slow model, which has no shadows in it. It follows a ray from the spot up towards the sun, and
// sees whether that enters a solid.
fn ray_is_blocked(spot: Point, height: Int, rival: Pose, tick: Tick) -> Bool {
  for solid in rival.solids() {
    for level in max(solid.low, height)..=solid.high by 10 {
      axis = solid.top.minus(solid.base).scaled(level - solid.low, solid.high - solid.low)
      ray = spot.minus(throw(tick, level - height))
      if solid.high > height and fills(solid.outline.corners, ray.minus(solid.base).minus(axis)) {
        return true
      }
    }
  }

  false
}

// The ray goes in steps, so the model only places a shadow's edge to within a millimeter.
const nudges = [
  at_mm(0, 0), at_mm(1, 0), at_mm(-1, 0), at_mm(0, 1), at_mm(0, -1), at_mm(1, 1), at_mm(1, -1),
  at_mm(-1, 1), at_mm(-1, -1),
]

type Behind = Int where 110 <= it <= 400
type Aside = Int where -70 <= it <= 70

test "a hill is robbed just when a ray to the sun is blocked" (
  tick: Tick,
  behind: Behind,
  aside: Aside,
  lift: Lift,
  rival_lift: Lift,
  walked: u16,
) {
  rival = Pose { ..leader, lift: rival_lift, walked }
  at = rival.at.plus(throw(tick, 100 * mm).with_length(behind * mm)).plus(at_mm(0, aside))
  pose = Pose { hill: :any_howe, at, lift }
  is_robbed = thief_of(pose, [rival], tick) is not none
  expect nudges.any(
    nudge => ray_is_blocked(pose.dial().plus(nudge), pose.card_top(0), rival, tick) == is_robbed
  )
}

fn drawn_pose(hill: Hill, edit rng: random.Rng) -> Pose {
  lift = lowest_lift + rng.below(highest_lift - lowest_lift + 1)
  Pose { hill, at: at_mm(1500, 500), lift, walked: rng.below(100 * mm) }
}

// A spot under the rival or in its lee, as far as a tenth beyond the tip of its shadow.
fn spot_in_lee(rival: Pose, tick: Tick, height: Int, edit rng: random.Rng) -> Point {
  percent = rng.below(111)
  width = rival.hill.radius() * (140 - percent) / 100
  along = throw(tick, max(rival.height() - height, 0)).scaled(percent, 100)
  rival.at.plus(along).plus(Point { east: rng.below(2 * width) - width })
}

test "any hill robs any other just when it blocks the ray, out to the tip of its shadow" {
  set_time_limit(120s)
  (first, last) = each((0, 1219), (1220, 1819), (1820, last_tick))
  var rng = random.new(1), thefts = List<Int>(), escapes = 0
  for caster in Hill.all {
    for hill in Hill.all.filter(it => it != caster) {
      for _ in 0..10 {
        tick = first + rng.below(last - first + 1)
        rival = drawn_pose(caster, edit rng)
        var pose = drawn_pose(hill, edit rng)
        dial = spot_in_lee(rival, tick, pose.card_top(0), edit rng)
        pose.at = pose.at.plus(dial.minus(pose.dial()))
        is_robbed = thief_of(pose, [pose, rival], tick) == caster
        expect nudges.any(
          it => ray_is_blocked(dial.plus(it), pose.card_top(0), rival, tick) == is_robbed
        )
        if is_robbed { thefts.push(rival.at.south - dial.south) } else { escapes += 1 }
      }
    }
  }

  // Both answers come up often, and December has thefts from far away.
  expect thefts.size > 200 and escapes > 200
  expect last < last_tick or thefts.count(gap => gap > 400 * mm) > 20
}

test "the shadows on the table and on every terrace are where the rays are blocked" {
  set_time_limit(120s)
  hill = each(Hill.all)
  var rng = random.new(u64(Int(hill))), dark = 0
  for i in 0..400 {
    tick = rng.below(last_tick + 1)
    rival = drawn_pose(hill, edit rng)
    height = if i % 2 == 0 { 0 } else { rng.below(rival.height()) }
    spot = spot_in_lee(rival, tick, height, edit rng)
    is_dark = cast_by(rival, tick, height).any(shadow => shadow.covers(spot))
    expect nudges.any(it => ray_is_blocked(spot.plus(it), height, rival, tick) == is_dark)
    if is_dark { dark += 1 }
  }

  expect 50 < dark < 350
}

test "through a rerouted race, each thief blocks the ray, and no hill blocks a sunlit one's" {
  set_time_limit(120s)
  var routes = usual_routes(), thefts = 0
  routes[Int(Hill.vic_tor)].move_pin(1, at_mm(1090, 900))
  race = run(routes)
  for tick in 0..=last_tick by 30 {
    field = race.fields[tick]
    for pose in field.poses {
      thief = race.thief(pose.hill, tick)
      for rival in field.poses.filter(it => thief is none or thief == it.hill) {
        expect nudges.any(
          it => ray_is_blocked(pose.dial().plus(it), pose.card_top(0), rival, tick)
            == (thief is not none)
        )
      }

      if thief is not none { thefts += 1 }
    }
  }

  expect thefts > 50
}

test "a hill's own shadow never reaches its sundial" (
  hill: Hill,
  tick: Tick,
  lift: Lift,
  walked: u16,
) {
  pose = Pose { hill, at: Point {}, lift, walked }
  expect not cast_by(pose, tick, pose.card_top(0)).any(shadow => shadow.covers(pose.dial()))
}
