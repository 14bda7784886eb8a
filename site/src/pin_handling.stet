// Moves a pin by dragging, or with the arrow keys.
import page
import ./adoption
import ./drawing/camera { Camera }
import ./drawing/projection { Spot, unproject }
import ./keyboard
import ./rules/point { Point, at_mm }
import ./rules/route { PinIndex }

pub fn take_hold(event: PointerEvent, index: PinIndex, at: Point, camera: Camera) {
  // The frame around the model would otherwise begin to pan.
  event.stop_propagation()
  if event.button != 0 or adoption.held is not none { return }
  spot = point_under(event, camera) else return
  adoption.hold_pin(index, at, :pointer(event.id, at.minus(spot)))
}

pub fn drag(event: PointerEvent, camera: Camera) {
  held = adoption.held else return
  :pointer(id, to_tip) = held.holder else return
  if id != event.id { return }
  spot = point_under(event, camera) else return
  adoption.hold_pin(held.index, spot.plus(to_tip), held.holder)
}

pub fn let_go(event: PointerEvent) {
  if is_dragging(event) { adoption.push_pin_in() }
}

pub fn cancel_drag(event: PointerEvent) {
  if is_dragging(event) { adoption.put_pin_back() }
}

// Escape, Undo or an arrow may have ended the drag while the pointer is still down.
fn is_dragging(event: PointerEvent) -> Bool {
  adoption.held?.holder is some(:pointer(id, _)) and id == event.id
}

fn point_under(event: PointerEvent, camera: Camera) -> Point? {
  frame = try page.rect("#view-frame")
  pixels = Spot { x: event.client_x - frame.x, y: event.client_y - frame.y }
  unproject(camera.corner() + pixels * (camera.width / frame.width))
}

pub fn nudge(event: KeyEvent, index: PinIndex) {
  if event.alt or event.ctrl or event.meta { return }
  step = match event.key {
    "ArrowRight" => at_mm(25, 0)
    "ArrowLeft" => at_mm(-25, 0)
    "ArrowUp" => at_mm(0, 25)
    "ArrowDown" => at_mm(0, -25)
    else => return
  }

  event.prevent_default()
  event.stop_propagation()
  adoption.nudge_pin(index, step)
  keyboard.show_pin(index)
}

// "The hills" follows the new race, which may take the view off the pin.
pub fn end_nudge(index: PinIndex) {
  if adoption.held?.holder != :arrow_keys { return }
  adoption.push_pin_in()
  keyboard.show_pin(index)
}
