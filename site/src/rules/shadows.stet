// The one account of shadows. The page fills these polygons, and the race stops hills by them.
import ./body { Pose }
import ./hills { Hill }
import ./outline { Outline, fills, is_in_box }
import ./point { Point }
import ./season { Tick, throw }

// What one solid casts on a level surface: its outline, swept from `near` to `far`.
pub data Shadow { caster: Hill, outline: read Outline, near: Point, far: Point }

pub fn Shadow.polygon(self) -> List<Point> { @outline.swept(@near, @far) }

pub fn Shadow.covers(self, spot: Point) -> Bool {
  claim result == fills(@polygon(), spot)

  @outline.sweeps_over(@near, @far, spot)
}

// The shadows that a hill casts on a surface at this height, where the table's is 0.
pub fn cast_by(pose: Pose, tick: Tick, height: Int) -> List<Shadow> {
  var shadows = List<Shadow>()
  for solid in pose.solids() {
    if solid.high <= height { continue }

    // Only the part of the solid that's above the surface counts.
    low = max(solid.low, height)
    base =
      solid.base.plus(solid.top.minus(solid.base).scaled(low - solid.low, solid.high - solid.low))
    near = base.plus(throw(tick, low - height))
    far = solid.top.plus(throw(tick, solid.high - height))
    shadows.push(Shadow { caster: pose.hill, outline: solid.outline, near, far })
  }

  shadows
}

// The shadows of other hills that come near this one, on a surface at this height.
pub fn falling_on(pose: Pose, field: [Pose], tick: Tick, height: Int) -> List<Shadow> {
  var shadows = List<Shadow>()
  for rival in field {
    if rival.hill != pose.hill and may_reach(rival, pose, tick, height) {
      shadows.append(cast_by(rival, tick, height))
    }
  }

  shadows
}

fn may_reach(rival: Pose, pose: Pose, tick: Tick, height: Int) -> Bool {
  tip = rival.at.plus(throw(tick, rival.height() - height))
  is_in_box(pose.at, rival.at, tip, rival.hill.radius() + pose.hill.radius())
}

// Whose shadow is on this hill's sundial, if anyone's. If there are several, the nearest is blamed.
pub fn thief_of(pose: Pose, field: [Pose], tick: Tick) -> Hill? {
  spec on_terrace = falling_on(pose, field, tick, pose.card_top(0))
  claim (result is none) == every shadow in on_terrace { not fills(shadow.polygon(), pose.dial()) }
  claim if result is some(thief) {
    any shadow in on_terrace {
      shadow.caster == thief and fills(shadow.polygon(), pose.dial())
    }
  }

  dial = pose.dial()
  on_dial = falling_on(pose, field, tick, pose.card_top(0)).filter(shadow => shadow.covers(dial))
  on_dial.min_by(shadow => shadow.near.minus(dial).length_squared())?.caster
}
