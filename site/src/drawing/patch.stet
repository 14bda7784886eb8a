// An upright rectangle of the picture, in whole tenths of the model's millimeters.
import ./projection { Spot }

const grain = 10.0

pub data Patch { left: Int, top: Int, right: Int, bottom: Int }

// The smallest patch that holds both spots.
pub fn Patch.between(a: Spot, b: Spot) -> Patch {
  Patch {
    left: (min(a.x, b.x) * grain).floor().to_int_clamped(),
    top: (min(a.y, b.y) * grain).floor().to_int_clamped(),
    right: (max(a.x, b.x) * grain).ceil().to_int_clamped(),
    bottom: (max(a.y, b.y) * grain).ceil().to_int_clamped(),
  }
}

pub fn Patch.width(self) -> Int { @right - @left }

pub fn Patch.height(self) -> Int { @bottom - @top }

// The middle of the bottom edge.
pub fn Patch.foot(self) -> Spot {
  Spot { x: F64(@left + @right) / 2.0, y: F64(@bottom) } / grain
}

pub fn Patch.moved(self, right: Int, up: Int) -> Patch {
  Patch { left: @left + right, top: @top - up, right: @right + right, bottom: @bottom - up }
}

pub fn Patch.overlaps(self, other: Patch) -> Bool {
  @left < other.right and other.left < @right and @top < other.bottom and other.top < @bottom
}

pub fn Patch.holds(self, other: Patch) -> Bool {
  @left <= other.left and other.right <= @right and @top <= other.top and other.bottom <= @bottom
}
