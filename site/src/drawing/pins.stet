// The adopted hill's route, drawn as a thread and four pins.
import ../adoption
import ../keyboard
import ../pin_handling { cancel_drag, drag, end_nudge, let_go, nudge, take_hold }
import ../rules/hills { Hill }
import ../rules/point { Point }
import ../rules/route { PinIndex, band, pin_count, start_of }
import ../rules/terrain { finish_line }
import ./camera { Camera }
import ./casings
import ./patch { Patch }
import ./projection { Spot, line, project, surface }

const head_height = 27.0
const head_radius = 10.0
const rim = 1.5
const target_height = 20.0
const widest_target = 22.0
const number_size = 11.0

pub fn pin_scale(camera: Camera, is_large: Bool) -> F64 {
  max(if is_large { 2.4 } else { 1.0 }, camera.least_scale(number_size))
}

// The patch that a pin's head covers, rim and all.
pub fn head_of(pin: Point, camera: Camera, scale: F64) -> Patch {
  unit = camera.unit() * scale
  (middle, reach) = (project(pin) - Spot { y: head_height * unit }, (head_radius + rim) * unit)
  Patch.between(middle - reach, middle + reach)
}

// The radius of the unseen circle by which a pin can be taken. It stops short of the heads of the
// pins that are drawn beneath it.
fn target_radius(pin: Point, beneath: [Point], unit: F64) -> F64 {
  var radius = widest_target
  for other in beneath {
    to_head = (project(other) - project(pin)) / unit + Spot { y: target_height - head_height }
    radius = min(radius, to_head.x.hypot(to_head.y) - head_radius - rim)
  }

  max(radius, 0.0)
}

pub view Pins(ward: Hill, pins: [Point], camera: Camera, scale: F64) {
  var focused: PinIndex? = none
  live finish = Point { ..pins[pin_count - 1], south: finish_line }

  // A drag measures this for the picture's place on the screen, however it's zoomed or letterboxed.
  <rect
    id="view-frame"
    x={camera.corner().x}
    y={camera.corner().y}
    width={camera.size().x}
    height={camera.size().y}
    fill="none"
  />
  <g id={casings.thread_id} transform={surface(0)}>
    if adoption.held is some(held) { <Band index={held.index}/> }
    <path class="thread" d={line([start_of(ward)] + pins + [@finish])}/>
  </g>
  for index in 0..pin_count {
    target = target_radius(pins[index], pins[..index], camera.unit() * scale)
    hole = if @focused is some(front) and front < index {
      hole_for(pins[front], pins[index], camera, scale)
    } else {
      ""
    }
    <Pin
      index={index}
      at={pins[index]}
      camera={camera}
      scale={scale}
      target={target}
      hole={hole}
      on.focus_change={@focused = if value { index } else { none }}
    />
  }
}

// SVG paints in the order of tabbing, so the focused head comes to the front by being cut out of a
// later pin that meets it. The hole lets presses through too.
fn hole_for(front: Point, pin: Point, camera: Camera, scale: F64) -> Text {
  if not head_of(front, camera, scale).overlaps(head_of(pin, camera, scale)) { return "" }
  middle = (project(front) - project(pin)) / (camera.unit() * scale) - Spot { y: head_height }
  radius = head_radius + rim
  (left, right) = (middle - Spot { x: radius }, middle + Spot { x: radius })
  arc = "A{radius} {radius} 0 0 0 "
  "M{left.text()}{arc}{right.text()}{arc}{left.text()}Z"
}

view Band(index: PinIndex) {
  (low, high) = band(index)

  <rect
    class="band"
    x={low.south}
    y={low.east}
    width={high.south - low.south}
    height={high.east - low.east}
  />
}

view Pin(
  index: PinIndex,
  at: Point,
  camera: Camera,
  scale: F64,
  target: F64,
  hole: Str,
  on.focus_change: Bool,
) {
  // The focus isn't the keyboard's doing if a press brings it, or a return from another window.
  var expects_focus = false

  <g
    id="pin-{index}"
    class="pin"
    transform={camera.lettering_at(project(at))}
    role="button"
    tabindex="0"
    aria-label="Pin {index + 1}"
    aria-describedby="pin-help"
    on.pointerdown={take_hold(event, index, at, camera)}
    on.pointermove={drag(event, camera)}
    on.pointerup={let_go(event)}
    on.pointercancel={cancel_drag(event)}
    on.keydown={nudge(event, index)}
    on.keyup={end_nudge(index)}
    on.mousedown={@expects_focus = true}
    on.focus={
      on.focus_change(true)
      if not @expects_focus { keyboard.show_pin(index) }
    }
    on.blur={
      @expects_focus = Window.find("#pin-{index}", "id").any(((_, is_focused)) => is_focused)
      on.focus_change(@expects_focus)
      end_nudge(index)
    }
  >
    <clipPath id="pin-cutout-{index}"><path d="M-50 -50H50V50H-50Z{hole}"/></clipPath>
    <g transform="scale({scale})" clip-path="url(#pin-cutout-{index})">
      <circle class="target" cy={-target_height} r={target}/>
      <path class="needle" d="M0 0L-1.4 -20H1.4Z"/>
      <circle class="head" cy={-head_height} r={head_radius}/>
      <text y="-23" font-size={number_size}>"{index + 1}"</text>
    </g>
  </g>
}
