// A hill's name on the model, and the room that it takes up.
import ../rules/body { Pose }
import ../rules/contours
import ../rules/hills { Hill }
import ./camera { Camera }
import ./patch { Patch }
import ./projection { Spot, project }

// `rosette` is a finisher's place. `size` is the font's, and `length` that of the whole line.
pub data Name {
  hill: Hill,
  is_pencil: Bool,
  rosette: Text,
  size: F64,
  length: F64,
  peak: Spot,
  patch: Patch,
  is_moved: Bool = false,
}

// Each size is in the camera's units for names. Each width is a share of a capital's, and the
// spacing is in ems.
pub table Pen | size: F64 | width: F64 | spacing: F64 {
  ink         | 9.5       | 1.0        | 0.07
  large_ink   | 19.0      | 1.0        | 0.0
  pencil      | 10.0      | 0.78       | 0.0
}

// In ems. These needn't be exact, since a name is drawn to the length that they add up to.
table capital_width(letter: Char) -> F64 {
  'I' or 'i' or ' ' or '’' => 0.28
  'M' or 'm' or 'W' or 'w' => 0.88
  else                     => 0.68
}

// The height of a name's patch, and how much of that is below the baseline, in ems.
const line_height = 1.3
const descent = 0.3

// A name in its usual place, just above the hill. A sketch is lower, since it has no village.
pub fn Name.above(pose: Pose, pen: Pen, camera: Camera, rosette: Str = "") -> Name {
  unit = camera.name_unit(pen.size)
  size = pen.size * unit
  var length = 0.0
  for letter in "{rosette}{pose.hill.title}".chars {
    length += (capital_width(letter) * pen.width + pen.spacing) * size
  }

  (height, gap) = if pen == :pencil { (pose.summit(), 13.0) } else { (pose.height(), 8.0) }
  peak = project(pose.at.plus(contours.peak(pose.hill)), height)
  corner = peak + Spot { x: -length / 2.0 - 0.2 * size, y: descent * size - gap * unit }
  patch = Patch.between(corner, corner + Spot { x: length + 0.4 * size, y: -line_height * size })
  Name { hill: pose.hill, is_pencil: pen == :pencil, rosette, size, length, peak, patch }
}

// The middle of the line that the letters stand on.
pub fn Name.baseline(self) -> Spot { @patch.foot() - Spot { y: descent * @size } }

// A name that has been moved is underlined, and a leader runs from this spot to its hill's peak.
pub fn Name.leader_end(self) -> Spot {
  foot = @patch.foot()
  Spot {
    x: @peak.x.clamp(foot.x - @length / 2.0, foot.x + @length / 2.0),
    y: @peak.y.clamp(foot.y - line_height * @size, foot.y),
  }
}

// The room between a name and its hill, whether or not a leader is drawn there.
pub fn Name.leader(self) -> Patch { Patch.between(@peak, @leader_end()) }

pub fn Name.moved(self, right: Int, up: Int) -> Name {
  Name { ..self, patch: @patch.moved(right, up), is_moved: right != 0 or up != 0 }
}
