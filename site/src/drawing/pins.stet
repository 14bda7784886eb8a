// The adopted hill's route: a thread, and pins to move by dragging or with the arrow keys.
import page
import viewport
import ../adoption
import ../rules/hills { Hill }
import ../rules/point { Point, at_mm }
import ../rules/route { PinIndex, band, pin_count, start_of }
import ../rules/terrain { finish_line }
import ../stage
import ./camera { Camera }
import ./patch { Patch }
import ./projection { Spot, line, project, surface, unproject }

const head_height = 27.0
const head_radius = 10.0
const rim = 1.5
const target_height = 20.0
const widest_target = 22.0
const number_size = 11.0

pub fn pin_scale(camera: Camera, is_phone: Bool) -> F64 {
  max(if is_phone { 2.4 } else { 1.0 }, camera.least_scale(number_size))
}

// The patch that a pin's head covers, rim and all.
pub fn head_of(pin: Point, camera: Camera, scale: F64) -> Patch {
  unit = camera.unit() * scale
  (middle, reach) = (project(pin) - Spot { y: head_height * unit }, (head_radius + rim) * unit)
  Patch.between(middle - reach, middle + reach)
}

// The radius of the unseen circle by which a pin can be taken. It stops short of the heads of the
// pins that are drawn beneath it.
fn target_radius(pin: Point, beneath: [Point], unit: F64) -> F64 {
  var radius = widest_target
  for other in beneath {
    to_head = (project(other) - project(pin)) / unit + Spot { y: target_height - head_height }
    radius = min(radius, to_head.x.hypot(to_head.y) - head_radius - rim)
  }

  max(radius, 0.0)
}

pub view Pins(ward: Hill, pins: [Point], camera: Camera, scale: F64) {
  var focused: PinIndex? = none
  live finish = Point { ..pins[pin_count - 1], south: finish_line }

  // Measuring this gives the picture's place on the screen, however it's zoomed or letterboxed.
  <rect
    id="view-frame"
    x={camera.corner().x}
    y={camera.corner().y}
    width={camera.size().x}
    height={camera.size().y}
    fill="none"
  />
  <g id="thread" transform={surface(0)}>
    if adoption.held is some(held) { <Band index={held.index}/> }
    <path class="thread" d={line([start_of(ward)] + pins + [@finish])}/>
  </g>
  for index in 0..pin_count {
    target = target_radius(pins[index], pins[..index], camera.unit() * scale)
    hole = if @focused is some(front) and front < index {
      hole_for(pins[front], pins[index], camera, scale)
    } else {
      ""
    }
    <Pin
      index={index}
      at={pins[index]}
      camera={camera}
      scale={scale}
      target={target}
      hole={hole}
      on.focus_change={@focused = if value { index } else { none }}
    />
  }
}

// SVG paints in the order of tabbing, so the focused head comes to the front by being cut out of a
// later pin that meets it. The hole lets presses through too.
fn hole_for(front: Point, pin: Point, camera: Camera, scale: F64) -> Text {
  if not head_of(front, camera, scale).overlaps(head_of(pin, camera, scale)) { return "" }
  middle = (project(front) - project(pin)) / (camera.unit() * scale) - Spot { y: head_height }
  radius = head_radius + rim
  (left, right) = (middle - Spot { x: radius }, middle + Spot { x: radius })
  arc = "A{radius} {radius} 0 0 0 "
  "M{left.text()}{arc}{right.text()}{arc}{left.text()}Z"
}

view Band(index: PinIndex) {
  (low, high) = band(index)

  <rect
    class="band"
    x={low.south}
    y={low.east}
    width={high.south - low.south}
    height={high.east - low.east}
  />
}

view Pin(
  index: PinIndex,
  at: Point,
  camera: Camera,
  scale: F64,
  target: F64,
  hole: Str,
  on.focus_change: Bool,
) {
  // The focus isn't the keyboard's doing if a press brings it, or a return from another window.
  var expects_focus = false

  <g
    id="pin-{index}"
    class="pin"
    transform={camera.lettering_at(project(at))}
    role="button"
    tabindex="0"
    aria-label="Pin {index + 1}"
    aria-describedby="pin-help"
    on.pointerdown={take_hold(event, index, at, camera)}
    on.pointermove={drag(event, camera)}
    on.pointerup={if is_dragging(event) { adoption.push_pin_in() }}
    on.pointercancel={if is_dragging(event) { adoption.put_pin_back() }}
    on.keydown={nudge(event, index)}
    on.keyup={end_nudge(index)}
    on.mousedown={@expects_focus = true}
    on.focus={
      on.focus_change(true)
      if not @expects_focus { show(index) }
    }
    on.blur={
      @expects_focus = Window.find("#pin-{index}", "id").any(((_, is_focused)) => is_focused)
      on.focus_change(@expects_focus)
      end_nudge(index)
    }
  >
    <clipPath id="pin-cutout-{index}"><path d="M-50 -50H50V50H-50Z{hole}"/></clipPath>
    <g transform="scale({scale})" clip-path="url(#pin-cutout-{index})">
      <circle class="target" cy={-target_height} r={target}/>
      <path class="needle" d="M0 0L-1.4 -20H1.4Z"/>
      <circle class="head" cy={-head_height} r={head_radius}/>
      <text y="-23" font-size={number_size}>"{index + 1}"</text>
    </g>
  </g>
}

fn take_hold(event: PointerEvent, index: PinIndex, at: Point, camera: Camera) {
  // The frame around the model would otherwise begin to pan.
  event.stop_propagation()
  if event.button != 0 or adoption.held is not none { return }
  spot = point_under(event, camera) else return
  adoption.hold_pin(index, at, :pointer(event.id, at.minus(spot)))
}

fn drag(event: PointerEvent, camera: Camera) {
  held = adoption.held else return
  :pointer(id, to_tip) = held.holder else return
  if id != event.id { return }
  spot = point_under(event, camera) else return
  adoption.hold_pin(held.index, spot.plus(to_tip), held.holder)
}

// Escape, Undo or an arrow may have ended the drag while the pointer is still down.
fn is_dragging(event: PointerEvent) -> Bool {
  adoption.held?.holder is some(:pointer(id, _)) and id == event.id
}

fn nudge(event: KeyEvent, index: PinIndex) {
  if event.alt or event.ctrl or event.meta { return }
  step = match event.key {
    "ArrowRight" => at_mm(25, 0)
    "ArrowLeft" => at_mm(-25, 0)
    "ArrowUp" => at_mm(0, 25)
    "ArrowDown" => at_mm(0, -25)
    else => return
  }

  event.prevent_default()
  event.stop_propagation()
  adoption.nudge_pin(index, step)
  show(index)
}

// "The hills" follows the new race, which may take the view off the pin.
fn end_nudge(index: PinIndex) {
  if adoption.held?.holder != :arrow_keys { return }
  adoption.push_pin_in()
  show(index)
}

// Makes a change that a key asked for, and shows the pins that it moves or brings out, unless a
// pointer had them.
pub fn by_keyboard(change: fn()) {
  (before, dragged) = (copy adoption.pins, adoption.dragged_pin)
  change()
  for index, pin in adoption.pins {
    if before.get(index) != pin and index != dragged { show(index) }
  }
}

// Enter and Space press a button with no clicks.
pub fn by_button(event: PointerEvent, change: fn()) {
  if event.click_count == 0 { by_keyboard(change) } else { change() }
}

action show(index: PinIndex) {
  overlap if running

  await next_draw()
  head = page.rect("#pin-{index} .head") else return
  if not stage.shows(head) {
    if adoption.dragged_pin is not none { adoption.put_pin_back() }
    stage.show_everything()
    stage.bring_into_view()
  } else if head.y < 0.0 or head.y + head.height > F64(viewport.height) {
    stage.bring_into_view()
  }
}

fn point_under(event: PointerEvent, camera: Camera) -> Point? {
  frame = try page.rect("#view-frame")
  pixels = Spot { x: event.client_x - frame.x, y: event.client_y - frame.y }
  unproject(camera.corner() + pixels * (camera.width / frame.width))
}
