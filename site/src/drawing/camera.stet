// What part of the picture is in view. It depends on the date, and never on what was shown before.
import ../rules/body { Pose }
import ../rules/point { Point, mm }
import ../rules/terrain { table_length, table_width }
import ./patch { Patch }
import ./projection { Spot, project }

const aspect = 1.6

// In pixels. The box that a browser measures round a text is a tenth more, and so over 8 high.
const smallest_font = 7.5

// `pixels` is how wide the view is on the screen, before any zooming.
pub data Camera { middle: Spot, width: F64, pixels: F64 = 1000.0 }

// The same view, as large as it will go in a box of this many pixels.
pub fn Camera.fitted(self, box: Spot) -> Camera {
  Camera { ..self, pixels: min(box.x, box.y * aspect) }
}

pub fn Camera.size(self) -> Spot { Spot { x: @width, y: @width / aspect } }

pub fn Camera.corner(self) -> Spot { @middle - @size() / 2.0 }

pub fn Camera.frame(self) -> Patch { Patch.between(@corner(), @corner() + @size()) }

pub fn Camera.view_box(self) -> Text { "{@corner().text()} {@size().text()}" }

pub fn Camera.shows(self, spot: Spot) -> Bool {
  (offset, size) = (spot - @corner(), @size())
  0.0 <= offset.x <= size.x and 0.0 <= offset.y <= size.y
}

// Lettering is measured in thousandths of the view's width, so it stays one size on the screen.
pub fn Camera.unit(self) -> F64 { @width / 1000.0 }

pub fn Camera.lettering_at(self, spot: Spot) -> Text {
  "translate({spot.text()}) scale({@unit().to_fixed(3)})"
}

// The least that lettering of this size can be scaled by, and still be read.
pub fn Camera.least_scale(self, size: F64) -> F64 { smallest_font / (size * @pixels / 1000.0) }

// Names shrink a little in a wide view, where they would otherwise hide the hills.
pub fn Camera.name_unit(self, size: F64) -> F64 {
  max(min(@unit(), 2.1), @least_scale(size) * @unit())
}

pub fn whole_table() -> Camera {
  corners = [
    Point {},
    Point { east: table_width },
    Point { south: table_length },
    Point { south: table_length, east: table_width },
  ]
  around(corners.map(corner => project(corner, 40 * mm)), 30.0)
}

pub fn following(poses: [Pose]) -> Camera {
  // Aiming high leaves room for the notes along the top.
  var camera = around(poses.map(pose => project(pose.at, 125 * mm)), 155.0)

  // Near either end, the view slides along to show more of the table and less of the floor.
  table = whole_table()
  slack = max(table.width - camera.width, 0.0) / 2.0 + 40.0
  camera.middle.x = camera.middle.x.clamp(table.middle.x - slack, table.middle.x + slack)
  camera
}

fn around(spots: [Spot], margin: F64) -> Camera {
  var low = spots[0], high = spots[0]
  for spot in spots {
    low = Spot { x: min(low.x, spot.x), y: min(low.y, spot.y) }
    high = Spot { x: max(high.x, spot.x), y: max(high.y, spot.y) }
  }

  size = high - low + 2.0 * margin
  Camera { middle: (low + high) / 2.0, width: max(size.x, size.y * aspect) }
}
