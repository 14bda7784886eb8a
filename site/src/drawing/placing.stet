// Works out where everything on the model goes, for the present date and window. model.stet paints
// it.
import browser
import ../adoption
import ../clock
import ../framing
import ../layout
import ../rules/comparison { sketches_of }
import ../studio
import ./annotations { callouts_for }
import ./callouts { balloon_scale }
import ./camera { following, whole_table }
import ./figure { bulk_of }
import ./labels { ink_name }
import ./name { Name, Pen }
import ./pins { head_of, pin_scale }
import ./projection { Spot }
import ./sheet

// The room that the picture has, in pixels. Zooming doesn't change it.
var room = Spot { x: 1000.0, y: 1000.0 }

pub fn measure(picture: Element) {
  ResizeObserver(entries => {
    box = (entries.last() else return).content_rect
    if box.width > 0.0 and box.height > 0.0 { @room = Spot { x: box.width, y: box.height } }
  }).observe(picture)
}

pub live field = studio.current_race.fields[clock.tick]
pub live sketches = if studio.has_pencil { sketches_of(studio.pencil_race, @field) } else { [] }

live shot = match framing.subject {
  :hills => following(@field.poses)
  :whole_table => whole_table()
}

pub live camera = @shot.fitted(@room)

pub live pin_size = pin_scale(@camera, layout.has_large_lettering)
pub live heads = adoption.pins.map(pin => head_of(pin, @camera, @pin_size))

pub live note_size = balloon_scale(@camera, layout.has_large_lettering)

pub live notes = studio.selected.map(
  hill => callouts_for(hill, studio.thefts, studio.current_race, @camera)
) else []

// The names come last, in the room that the heads and the notes leave.
live pen: Pen = if layout.has_large_lettering { :large_ink } else { :ink }

pub live names = sheet.arranged(
  @field.poses.map(pose => ink_name(pose, studio.order, @pen, @camera))
    + @sketches.map(pose => Name.above(pose, :pencil, @camera)),
  [studio.selected, adoption.ward?.hill].filter_map(it => it),
  @heads + @notes.map(it => it.patch(@camera, @note_size)),
  @field.poses.flat_map(bulk_of),
  @camera.frame(),
)
