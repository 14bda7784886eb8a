// What the model's frame shows: the choice of view, the zoom, and whether it's on the screen.
import page
import extra/zoomable { Zoom, Zoomable }
import ./adoption
import ./clock
import ./rules/season { Tick }

pub type Subject = hills | whole_table

pub var subject = Subject.hills
var zoom = Zoom.new()

// The zoom stays if this is already the subject.
pub fn choose(subject: Subject) {
  // A dragged pin would jump to wherever the pointer is in the new view.
  adoption.put_pin_back()
  if subject != @subject { @zoom = Zoom.new() }
  @subject = subject
}

// Unlike `choose`, this always undoes the zoom, and leaves a held pin as it is.
pub fn zoom_out_to_whole_table() {
  @subject = :whole_table
  @zoom = Zoom.new()
}

pub view ZoomingFrame(children: view()) {
  <Zoomable label="The table" fills={true} wheel_zooms={true} most={5.0} zoom={edit @zoom}>
    children()
  </Zoomable>
}

// Whether this part of the window is wholly inside the frame, with no panel or button over it.
pub fn shows(box: page.Rect) -> Bool {
  frame = page.rect("#stage") else return false
  covers = [".almanac", ".views", ".zoomable-buttons"].filter_map(it => page.rect(it))
  frame.x <= box.x
    and box.x + box.width <= frame.x + frame.width
    and frame.y <= box.y
    and box.y + box.height <= frame.y + frame.height
    and not covers.any(it => it.overlaps(box))
}

// In a narrow, sideways window, the model scrolls away while the notes are read.
pub fn bring_into_view() { Window.scroll_into_view("stage") }

pub fn show_date(tick: Tick) {
  clock.scrub_to(tick)
  bring_into_view()
}
