import ./body { Lift, highest_lift }
import ./point { at_mm, mm }

const leader = Pose { hill: :vic_tor, at: at_mm(1000, 500) }

// The sun is due south at this tick, and a shadow is 2.36 times as long as its post.
const equinox = 429

fn follower(south: Int, east: Int) -> Pose { Pose { hill: :any_howe, at: at_mm(south, east) } }

test "a shadow falls on a pursuer, and not on a hill that's beside or ahead" {
  expect thief_of(follower(860, 500), [leader], equinox) == :vic_tor
  expect thief_of(follower(860, 400), [leader], equinox) is none
  expect thief_of(follower(1140, 500), [leader], equinox) is none
}

test "a gap that's safe in September is too small in December" {
  expect thief_of(follower(700, 500), [leader], equinox) is none
  expect thief_of(follower(700, 550), [leader], 2000) == :vic_tor
}

test "long stilts lift a hill out of a shadow" {
  expect thief_of(follower(820, 500), [leader], equinox) == :vic_tor
  expect thief_of(Pose { ..follower(820, 500), lift: highest_lift }, [leader], equinox) is none
}

test "of two thieves, the nearer is blamed" {
  between = Pose { hill: :sods_law, at: at_mm(880, 524) }
  expect thief_of(follower(750, 543), [leader], 2000) == :vic_tor
  expect thief_of(follower(750, 543), [leader, between], 2000) == :sods_law
  expect thief_of(follower(750, 543), [between, leader], 2000) == :sods_law
}

// A slow model, which has no shadows in it. It follows a ray from the spot up towards the sun, and
// sees whether that enters a solid.
fn ray_is_blocked(spot: Point, height: Int, rival: Pose, tick: Tick) -> Bool {
  for solid in rival.solids() {
    for level in max(solid.low, height)..=solid.high by 10 {
      axis = solid.top.minus(solid.base).scaled(level - solid.low, solid.high - solid.low)
      ray = spot.minus(throw(tick, level - height))
      if solid.high > height and fills(solid.outline.corners, ray.minus(solid.base).minus(axis)) {
        return true
      }
    }
  }

  false
}

type Behind = Int where 110 <= it <= 400
type Aside = Int where -70 <= it <= 70

test "a hill is robbed just when a ray to the sun is blocked" (
  tick: Tick,
  behind: Behind,
  aside: Aside,
  lift: Lift,
  rival_lift: Lift,
  walked: u16,
) {
  rival = Pose { ..leader, lift: rival_lift, walked }
  at = rival.at.plus(throw(tick, 100 * mm).with_length(behind * mm)).plus(at_mm(0, aside))
  pose = Pose { hill: :any_howe, at, lift }

  // The ray goes in steps, so the model only places a shadow's edge to within a millimeter.
  nudges = [
    at_mm(0, 0), at_mm(1, 0), at_mm(-1, 0), at_mm(0, 1), at_mm(0, -1), at_mm(1, 1), at_mm(1, -1),
    at_mm(-1, 1), at_mm(-1, -1),
  ]
  is_robbed = thief_of(pose, [rival], tick) is not none
  expect nudges.any(
    nudge => ray_is_blocked(pose.dial().plus(nudge), pose.card_top(0), rival, tick) == is_robbed
  )
}

test "a hill's own shadow never reaches its sundial" (
  hill: Hill,
  tick: Tick,
  lift: Lift,
  walked: u16,
) {
  pose = Pose { hill, at: Point {}, lift, walked }
  expect not cast_by(pose, tick, pose.card_top(0)).any(shadow => shadow.covers(pose.dial()))
}
