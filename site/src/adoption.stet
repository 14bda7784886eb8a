// The adopted hill, and the moving of its pins.
import json { Json }
import storage
import extra/undo
import ./rules/hills { Hill }
import ./rules/point { Point }
import ./rules/route { PinIndex, Route }

pub data Ward { hill: Hill, route: Route }
Ward is Json

// `to_tip` is the step from where a pointer points to the pin's tip.
pub type Holder = arrow_keys | pointer(id: Int, to_tip: Point)

// A pin that's on the move, and the route as it would be if the pin were let go now.
pub data HeldPin { index: PinIndex, holder: Holder, route: Route }

live saved = storage.slot<Ward?>("ward", none, on.outside_change: follow_other_tab())
pub live ward = @saved.value
pub var held: HeldPin? = none
var history = undo.History<Ward?>.new()

pub live pins = (@held?.route else @ward?.route)?.pins else []
pub live dragged_pin = if @held?.holder is some(:pointer(_, _)) { @held?.index } else { none }
pub live has_moved_pins = @ward is some(ward) and ward.route != Route.usual(ward.hill)
pub live can_undo = @history.can_undo()
pub live can_redo = @history.can_redo()

// This is one step for Undo.
pub fn change_to(next: Ward?) {
  @held = none
  if next == @ward { return }
  @history.record(@ward)
  @saved.set(next)
}

// One hill is adopted at a time, so any other goes back to its usual route.
pub fn adopt(hill: Hill) { change_to(Ward { hill, route: Route.usual(hill) }) }

pub fn give_up() { change_to(none) }

pub fn hold_pin(index: PinIndex, spot: Point, holder: Holder) {
  var route = copy (@ward else return).route
  route.move_pin(index, spot)
  @held = HeldPin { index, holder, route }
}

pub fn nudge_pin(index: PinIndex, step: Point) {
  route = @held?.route else @ward?.route else return
  hold_pin(index, route.pins[index].plus(step), :arrow_keys)
}

// Running the race takes a moment, so that waits until the pin is pushed in.
pub fn push_pin_in() {
  if @ward is some(ward) and @held is some(held) { change_to(Ward { ..ward, route: held.route }) }
}

pub fn put_pin_back() { @held = none }

pub fn undo_last() {
  @held = none
  var restored = copy @ward
  if @history.undo(edit restored) { @saved.set(restored) }
}

pub fn redo_last() {
  @held = none
  var restored = copy @ward
  if @history.redo(edit restored) { @saved.set(restored) }
}

// Undo would otherwise erase the other tab's work, and so would a pin that's on the move.
fn follow_other_tab() {
  @held = none
  @history.clear()
}
