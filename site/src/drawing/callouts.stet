// Lays out the notes about a hill's thefts in a row, along the top of the view.
import ../rules/daylight { Theft }
import ./camera { Camera }
import ./patch { Patch }
import ./projection { Spot }

// These are in thousandths of the view's width.
const note_width = 138
pub const slip_width = note_width - 8
pub const slip_height = 32
const margin = 16
const row_top = 42.0

pub const balloon_side = 14.0
pub const number_size = 9.0

// This is the smallest lettering on a slip, as style.css sets it.
const detail_size = 9.5

const most_notes = (1000 - 2 * margin) / note_width

// `scene` is where in the picture the theft began, and `note` is where it's written up.
pub data Callout { key number: Int, theft: Theft, scene: Spot, note: Spot = Spot {} }

// The slip of paper that the note is written on.
pub fn Callout.slip(self, camera: Camera) -> Patch {
  Patch.between(@note, @note + Spot { x: F64(slip_width), y: -F64(slip_height) } * camera.unit())
}

// Where a slip couldn't be read, a note is just its number, which the survey explains.
pub fn has_slips(camera: Camera) -> Bool { camera.least_scale(detail_size) <= 1.0 }

pub fn balloon_scale(camera: Camera, is_large: Bool) -> F64 {
  max(if is_large { 3.0 } else { 1.0 }, camera.least_scale(number_size))
}

// The patch that the note covers, with a slip or without.
pub fn Callout.patch(self, camera: Camera, scale: F64) -> Patch {
  if has_slips(camera) { return @slip(camera) }
  reach = (balloon_side / 2.0 + 1.0) * scale * camera.unit()
  Patch.between(@note - reach, @note + reach)
}

// Gives a note to each theft that's in view, or to the longest ones if there isn't room for all.
pub fn arranged(callouts: [Callout], camera: Camera) -> List<Callout> {
  var shown = callouts.filter(it => camera.shows(it.scene)).sorted_by(it => -it.theft.ticks)
  shown.truncate(most_notes)
  shown.sort_by(it => (it.scene.x, it.number))
  lefts =
    spread(shown.map(it => ((it.scene.x - camera.corner().x) / camera.unit()).to_int_clamped()))

  // A number without a slip is centered on its spot, so it needs room on the left as well.
  inset = if has_slips(camera) { 0 } else { margin }
  for i, left in lefts {
    shown[i].note = camera.corner() + Spot { x: F64(left + inset), y: row_top } * camera.unit()
  }

  shown
}

// Pushes the notes right until they're clear of each other, and then back from the right edge.
fn spread(wanted: [Int]) -> List<Int> {
  proved require wanted.size <= most_notes
  claim result.size == wanted.size
  claim every left in result { 0 <= left and left + note_width <= 1000 }
  claim every i in 1..result.size { result[i - 1] + note_width <= result[i] }

  var lefts = List<Int>()
  for left in wanted {
    lefts.push(max(left, lefts.last().map(it => it + note_width) else margin))
  }

  for i in reverse 0..lefts.size {
    lefts[i] = min(lefts[i], (lefts.get(i + 1) else (1000 - margin)) - note_width)
  }

  lefts
}
