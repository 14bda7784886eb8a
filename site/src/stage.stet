// The model in its frame, with the date and the choice of view.
import page
import extra/zoomable { Zoom, Zoomable }
import ./adoption
import ./clock
import ./drawing/camera
import ./drawing/model { Model }
import ./rules/season { Tick, long_date, post_height, post_shadow }
import ./studio

var shows_whole_table = false
var zoom = Zoom.new()

pub fn show_whole_table(shows: Bool) {
  // A dragged pin would jump to wherever the pointer is in the new view.
  adoption.put_pin_back()
  if shows != @shows_whole_table { @zoom = Zoom.new() }
  @shows_whole_table = shows
}

pub fn show_everything() {
  @shows_whole_table = true
  @zoom = Zoom.new()
}

// Whether this part of the window is wholly inside the frame, with no panel or button over it.
pub fn shows(box: page.Rect) -> Bool {
  frame = page.rect("#stage") else return false
  covers = [".almanac", ".views", ".zoomable-buttons"].filter_map(it => page.rect(it))
  frame.x <= box.x
    and box.x + box.width <= frame.x + frame.width
    and frame.y <= box.y
    and box.y + box.height <= frame.y + frame.height
    and not covers.any(it => it.overlaps(box))
}

pub view Stage() {
  live field = studio.current_race.fields[clock.tick]
  live framing = if @shows_whole_table {
    camera.whole_table()
  } else {
    camera.following(@field.poses)
  }

  <section id="stage" class="stage">
    <Zoomable label="The table" fills={true} wheel_zooms={true} most={5.0} zoom={edit @zoom}>
      <Model field={@field} camera={@framing.fitted(model.room)}/>
    </Zoomable>
    <Almanac/>
    <div class="segmented views" role="group" aria-label="View">
      <button
        class="small"
        aria-pressed={not @shows_whole_table}
        on.click={show_whole_table(false)}
      >
        "The hills"
      </button>
      <button class="small" aria-pressed={@shows_whole_table} on.click={show_whole_table(true)}>
        "Whole table"
      </button>
    </div>
  </section>
}

// In a narrow, sideways window, the model scrolls away while the notes are read.
pub fn bring_into_view() { Window.scroll_into_view("stage") }

pub fn show_date(tick: Tick) {
  clock.scrub_to(tick)
  bring_into_view()
}

// The date, and a section through a post and its shadow.
view Almanac() {
  ratio = F64(post_shadow(clock.tick).length_squared()).sqrt() / F64(post_height)
  angle = 1.0.atan2(ratio)
  (sun_x, sun_y) = (24.0 * angle.cos(), -18.0 - 24.0 * angle.sin())

  <div class="almanac">
    <p class="date">{long_date(clock.tick)}</p>
    <svg viewBox="-116 -40 150 44" aria-hidden="true">
      <path class="shadow" d="M0 0V-18L{-18.0 * ratio} 0Z"/>
      <path class="section" d="M-116 0H34M0 0V-18L{sun_x} {sun_y}"/>
      <circle cx={sun_x} cy={sun_y} r="6"/>
    </svg>
    <p class="sun">
      "Sun {angle.to_degrees().to_fixed(0)}° · shadows {ratio.to_fixed(1)} × height"
    </p>
  </div>
}
