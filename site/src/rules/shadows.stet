// The one account of shadows. The page fills these polygons, and the race stops hills by them.
import ./body { Pose, is_near }
import ./hills { Hill }
import ./outline { Outline, fills, is_in_box }
import ./point { Point }
import ./season { Tick, post_height, post_shadow, throw }

// What one solid casts on a level surface: its outline, swept from `near` to `far`.
pub data Shadow { caster: Hill, outline: read Outline, near: Point, far: Point }

pub fn Shadow.polygon(self) -> List<Point> { @outline.swept(@near, @far) }

pub fn Shadow.covers(self, spot: Point) -> Bool {
  claim result == fills(@polygon(), spot)

  @outline.sweeps_over(@near, @far, spot)
}

// The shadows that a hill casts on a surface at this height, where the table's is 0.
pub fn cast_by(pose: Pose, tick: Tick, height: Int) -> List<Shadow> {
  claim every shadow in result {
    shadow.caster == pose.hill and is_in_lee(shadow, pose, tick, height)
  }

  var shadows = List<Shadow>()
  for solid in pose.solids() {
    if solid.high <= height { continue }

    // Only the part of the solid that's above the surface counts.
    low = max(solid.low, height)
    base =
      solid.base.plus(solid.top.minus(solid.base).scaled(low - solid.low, solid.high - solid.low))
    near = base.plus(throw(tick, low - height))
    far = solid.top.plus(throw(tick, solid.high - height))

    // Neither end is thrown further than the hill's highest point is.
    proof lower_falls_shorter(post_shadow(tick).south, low - height, pose.height() - height)
    proof lower_falls_shorter(post_shadow(tick).east, low - height, pose.height() - height)
    proof lower_falls_shorter(post_shadow(tick).south, solid.high - height, pose.height() - height)
    proof lower_falls_shorter(post_shadow(tick).east, solid.high - height, pose.height() - height)
    shadows.push(Shadow { caster: pose.hill, outline: solid.outline, near, far })
  }

  shadows
}

// The whole shadow is in the box from the hill to where its highest point's shadow would fall.
spec fn is_in_lee(shadow: Shadow, pose: Pose, tick: Tick, height: Int) -> Bool {
  (rise, sun) = (pose.height() - height, post_shadow(tick))
  room = pose.hill.radius() - shadow.outline.reach
  every end in [shadow.near, shadow.far] {
    is_along(end.south - pose.at.south, sun.south * rise / post_height, room)
      and is_along(end.east - pose.at.east, sun.east * rise / post_height, room)
  }
}

spec fn is_along(offset: Int, length: Int, room: Int) -> Bool {
  min(0, length) - room <= offset <= max(0, length) + room
}

proof fn lower_falls_shorter(slope: Int, rise: Int, most: Int) {
  require 0 <= rise <= most
  claim is_along(slope * rise / post_height, slope * most / post_height, 0)
}

// The shadows of other hills that come near this one, on a surface at this height.
pub fn falling_on(pose: Pose, field: [Pose], tick: Tick, height: Int) -> List<Shadow> {
  claim every shadow in result {
    shadow.caster != pose.hill and any rival in field { is_cast_by(shadow, rival, tick, height) }
  }

  // A shadow that's left out covers no part of this hill.
  claim every rival in field {
    rival.hill == pose.hill
      or if cast_by(rival, tick, height) returns cast {
        every shadow in cast { result.has(shadow) or misses(shadow, pose) }
      }
  }

  var shadows = List<Shadow>()
  for rival in field {
    if rival.hill != pose.hill and may_reach(rival, pose, tick, height) {
      shadows.append(cast_by(rival, tick, height))
    }
  }

  shadows
}

spec fn is_cast_by(shadow: Shadow, rival: Pose, tick: Tick, height: Int) -> Bool {
  shadow.caster == rival.hill and cast_by(rival, tick, height).has(shadow)
}

spec fn misses(shadow: Shadow, pose: Pose) -> Bool {
  every spot: Point {
    if is_near(spot, pose.at, pose.hill.radius()) { leaves_lit(shadow, spot) }
  }
}

spec fn leaves_lit(shadow: Shadow, spot: Point) -> Bool {
  if shadow.covers(spot) returns is_covered { not is_covered }
}

fn may_reach(rival: Pose, pose: Pose, tick: Tick, height: Int) -> Bool {
  claim result
    or if cast_by(rival, tick, height) returns cast {
      every shadow in cast { misses(shadow, pose) }
    }

  tip = rival.at.plus(throw(tick, rival.height() - height))
  is_in_box(pose.at, rival.at, tip, rival.hill.radius() + pose.hill.radius())
}

// Those of these shadows that one hill cast.
pub fn share_of(caster: Hill?, cast: [Shadow]) -> List<Shadow> {
  claim every shadow in result { caster == shadow.caster and cast.has(shadow) }
  claim every shadow in cast { caster != shadow.caster or result.has(shadow) }

  cast.filter(shadow => caster == shadow.caster)
}

// Whose shadow is on this hill's sundial, if anyone's. If there are several, the nearest is blamed.
pub fn thief_of(pose: Pose, field: [Pose], tick: Tick) -> Hill? {
  spec on_terrace = falling_on(pose, field, tick, pose.card_top(0))
  claim (result is none) == every shadow in on_terrace { not fills(shadow.polygon(), pose.dial()) }
  claim if result is some(thief) {
    any shadow in on_terrace {
      shadow.caster == thief and fills(shadow.polygon(), pose.dial())
    }
  }

  // A sunlit hill is under no other hill's shadow, however far away that one stands.
  claim result is not none or every rival in field {
    rival.hill == pose.hill
      or if cast_by(rival, tick, pose.card_top(0)) returns cast {
        every shadow in cast { leaves_lit(shadow, pose.dial()) }
      }
  }

  claim result != pose.hill

  // Of the hills that shade the sundial, none has its middle nearer to it than the blamed one.
  claim if result is some(thief) {
    any blamed in field {
      blamed.hill == thief and every rival in field {
        not (shades(rival, pose.dial(), on_terrace) and is_nearer(rival.at, blamed.at, pose.dial()))
      }
    }
  }

  dial = pose.dial()
  on_dial = falling_on(pose, field, tick, pose.card_top(0)).filter(shadow => shadow.covers(dial))
  thieves = field.filter(rival => on_dial.any(shadow => shadow.caster == rival.hill))

  // The two filters leave out no hill that shades the sundial.
  prove every rival in field { not shades(rival, dial, on_terrace) or thieves.has(rival) }
  nearest = try nearest_to(dial, thieves)

  // So the nearest of these is the nearest in the whole field.
  prove field.has(nearest)
  prove every rival in field {
    not (shades(rival, dial, on_terrace) and is_nearer(rival.at, nearest.at, dial))
  }

  nearest.hill
}

spec fn shades(rival: Pose, spot: Point, shadows: [Shadow]) -> Bool {
  any shadow in shadows {
    shadow.caster == rival.hill and fills(shadow.polygon(), spot)
  }
}

fn nearest_to(spot: Point, poses: [Pose]) -> Pose? {
  claim (result is none) == poses.is_empty()
  claim if result is some(nearest) {
    poses.has(nearest) and every other in poses { not is_nearer(other.at, nearest.at, spot) }
  }

  poses.min_by(pose => pose.at.minus(spot).length_squared())
}

spec fn is_nearer(one: Point, other: Point, spot: Point) -> Bool {
  opaque

  (south, east) = (one.south - spot.south, one.east - spot.east)
  (other_south, other_east) = (other.south - spot.south, other.east - spot.east)
  south * south + east * east < other_south * other_south + other_east * other_east
}
