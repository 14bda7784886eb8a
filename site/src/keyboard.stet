// The keyboard never moves a pin, or brings one out, without showing it.
import page
import viewport
import ./adoption
import ./framing
import ./rules/route { PinIndex }

// Makes a change that a key asked for, and shows the pins that it moves or brings out, unless a
// pointer had them.
pub fn showing_pins(change: fn()) {
  (before, dragged) = (copy adoption.pins, adoption.dragged_pin)
  change()
  for index, pin in adoption.pins {
    if before.get(index) != pin and index != dragged { show_pin(index) }
  }
}

// Makes a button's change, and shows its pins if Enter or Space pressed it. Those have no clicks.
pub fn press_button(event: PointerEvent, change: fn()) {
  if event.click_count == 0 { showing_pins(change) } else { change() }
}

// Changes the view or scrolls the page, but only if this pin's head can't be seen.
pub action show_pin(index: PinIndex) {
  overlap if running

  await next_draw()
  head = page.rect("#pin-{index} .head") else return
  if not framing.shows(head) {
    if adoption.dragged_pin is not none { adoption.put_pin_back() }
    framing.zoom_out_to_whole_table()
    framing.bring_into_view()
  } else if head.y < 0.0 or head.y + head.height > F64(viewport.height) {
    framing.bring_into_view()
  }
}
