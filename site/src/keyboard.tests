// Whether the keyboard shows the pins that it focuses, moves and brings out.
import random
import test_tabs { BoundingBox, BrowserTab, css, open_tab, role, wait }
import ./helpers/readings { attribute, chosen_view, pin_head, pin_spot, result }
import ./helpers/steps { adopt_hill, hold_key, keep_scheme, open_desk, open_window }

with test_tabs

// The head is wholly inside the model's frame and the window, and no control lies over it.
fn is_in_view(tab: BrowserTab, pin: Int) -> Bool {
  (head, frame) = (tab.bounding_box(pin_head(pin)), tab.bounding_box(css(".stage")))
  frame.x <= head.x
    and head.x + head.width <= frame.x + frame.width
    and max(frame.y, 0.0) <= head.y
    and head.y + head.height <= frame.y + frame.height
    and not tab.bounding_boxes(css(".almanac, .stage button")).any(it => it.overlaps(head))
}

test "tabbing to a pin that's off the screen shows the whole table" {
  set_time_limit(120s)
  tab = open_desk()
  adopt_hill(tab, "Out Law")
  tab.click("The hills")
  expect not is_in_view(tab, 4)
  tab.focus("The table")
  for _ in 0..4 { tab.press("tab") }

  expect chosen_view(tab) == "Whole table" and is_in_view(tab, 4) and tab.is_focused("Pin 4")
  expect tab.texts(css(".date")) == ["1 September"] and result(tab) == "10th, 95 mm short"
  tab.press("down")
  expect result(tab) == "10th, 54 mm short"
  tab.click("Undo")
  expect result(tab) == "10th, 95 mm short" and tab.is_disabled("Reset pins")
}

test "focusing a pin that's in view leaves the view alone" {
  set_time_limit(120s)
  tab = open_desk()
  adopt_hill(tab, "Out Law")
  for _ in 0..3 { tab.press_in("Pin 1", "down") }

  tab.type("Date", "1300")
  tab.click("The hills")
  tab.focus("Pin 3")
  expect chosen_view(tab) == "The hills"
  tab.focus("Pin 1")
  expect chosen_view(tab) == "Whole table" and tab.is_focused("Pin 1")
  expect result(tab) == "6th, finished 6 Dec" and tab.value("Date") == "1300"
}

test "an arrow with Alt, Ctrl or Meta moves no pin" {
  set_time_limit(120s)
  tab = open_desk()
  adopt_hill(tab, "Out Law")
  route = attribute(tab, ".thread", "d")
  for modifier in ["alt", "ctrl", "meta"] {
    for arrow in ["left", "up", "right", "down"] {
      tab.press_in("Pin 1", "{modifier}+{arrow}")
      expect attribute(tab, ".thread", "d") == route
    }
  }

  expect tab.count(css(".pencil-track")) == 0 and result(tab) == "10th, 95 mm short"
  tab.press("left")
  expect tab.count(css(".pencil-track")) == 12 and result(tab) == "7th, finished 18 Dec"
}

test "an arrow with Alt, Ctrl or Meta doesn't move the date by a day either" {
  tab = open_tab("/")
  tab.type("Date", "619")
  tab.press_in("Date", "{each("alt", "ctrl", "meta")}+left")
  expect tab.texts(css(".date")) == ["1 October"]
}

// This changes with the zoom, and with the choice of view.
fn view_of(tab: BrowserTab) -> (Text, BoundingBox) {
  (chosen_view(tab), tab.bounding_box(css(".model")))
}

fn is_whole_and_unzoomed(tab: BrowserTab) -> Bool {
  chosen_view(tab) == "Whole table"
    and tab.bounding_box(css(".model")).width == tab.bounding_box(css(".stage")).width
}

// Draws a date, a view and a zoom.
fn look_elsewhere(tab: BrowserTab, edit rng: random.Rng) {
  tab.type("Date", "{rng.below(2221)}")
  tab.click(["The hills", "The hills", "Whole table"][rng.below(3)])
  if chosen_view(tab) == "Whole table" or rng.below(3) == 0 { tab.press_in("The table", "+") }
}

const windows = [(1440, 860), (390, 800), (800, 390), (568, 320)]

test "in any view, focusing a pin shows it, and changes the view only if it has to" {
  set_time_limit(240s)
  (width, height) = each(windows)
  tab = open_window(width, height)
  adopt_hill(tab, "Out Law")
  var rng = random.new(1), kept = 0
  for _ in 0..12 {
    look_elsewhere(tab, edit rng)
    pin = 1 + rng.below(4)
    (was_in_view, old_view, date) = (is_in_view(tab, pin), view_of(tab), tab.value("Date"))
    tab.focus("Pin {pin}")
    expect is_in_view(tab, pin) and tab.is_focused("Pin {pin}") and tab.value("Date") == date
    expect if was_in_view { view_of(tab) == old_view } else { is_whole_and_unzoomed(tab) }
    if was_in_view { kept += 1 }
  }

  expect 0 < kept < 12
}

test "whichever key moves a pin, in any view, the pin is then in view" {
  set_time_limit(240s)
  (width, height) = each(windows[..2])
  tab = open_window(width, height)
  adopt_hill(tab, "Out Law")
  var rng = random.new(2)
  for _ in 0..2 {
    pin = 1 + rng.below(4)
    (south, east) = pin_spot(tab, pin)
    for (target, key, step) in [
      ("Pin {pin}", "up", 25.0),
      ("Date", "ctrl+z", 0.0),
      ("Date", "ctrl+shift+z", 25.0),
      ("Undo", "enter", 0.0),
      ("Redo", "space", 25.0),
      ("Reset pins", "enter", 0.0),
    ] {
      look_elsewhere(tab, edit rng)
      date = tab.value("Date")
      tab.press_in(target, key)
      expect is_in_view(tab, pin) and tab.value("Date") == date
      expect pin_spot(tab, pin) == (south, east + step)
    }
  }
}

test "a held arrow takes a pin to each corner of its band, a step at a time and always in view" {
  set_time_limit(240s)
  (width, height, pin) = each((1440, 860, 1), (320, 568, 4), (800, 390, 4), (568, 320, 1))
  tab = open_window(width, height)
  adopt_hill(tab, "Out Law")
  tab.type("Date", if pin == 1 { "400" } else { "1700" })
  tab.click("The hills")
  tab.focus("Pin {pin}")
  for (key, steps) in [("down", 24), ("left", 7), ("up", 36), ("right", 13), ("down", 36)] {
    (_, east) = pin_spot(tab, pin)
    for step in 1..=steps {
      if step == 1 { tab.key_down(key) } else { tab.key_repeat(key) }
      if step % 6 != 0 { continue }
      expect is_in_view(tab, pin)
      if key == "down" {
        expect pin_spot(tab, pin).1 == max(east - 25.0 * F64(step), 75.0)
      }
    }

    tab.key_up(key)
    expect is_in_view(tab, pin) and tab.is_focused("Pin {pin}")
  }
}

test "a focused pin that has been zoomed or scrolled away comes back when it's moved" {
  set_time_limit(120s)
  tab = open_window(667, 375)
  adopt_hill(tab, "Out Law")
  tab.focus("Pin 4")
  away = each(("The table", -400.0), (css(".timeline"), 400.0))
  for _ in 0..8 {
    tab.scroll_by(away.0, 0.0, away.1)
    wait(100ms)
  }

  expect not is_in_view(tab, 4)

  // Coming back from another window isn't a move.
  for event in ["blur", "focus"] { tab.fire_event("Pin 4", event) }
  expect not is_in_view(tab, 4)
  tab.press("up")
  expect is_in_view(tab, 4) and tab.is_focused("Pin 4") and pin_spot(tab, 4) == (1810.0, 685.0)
}

test "a pin that a pointer takes, or moves by Undo, changes no view even if it's half hidden" {
  set_time_limit(120s)
  tab = open_desk()
  adopt_hill(tab, "Out Law")
  tab.click("The hills")
  tab.type("Date", "400")
  old_view = view_of(tab)
  head = tab.bounding_box(pin_head(1))
  tab.point_at(css(".studio"), head.x + head.width / 2.0, head.y + head.height / 2.0)
  tab.pointer_down()
  tab.point_at(css(".studio"), head.x - 200.0, head.y + 40.0)
  tab.pointer_up()

  // Panning cuts the head in two at the frame's left edge.
  tab.click("Zoom in")
  tab.point_at(css(".studio"), 1000.0, 220.0)
  tab.pointer_down()
  tab.point_at(css(".studio"), 1000.0 - tab.bounding_box(pin_head(1)).x - 10.0, 20.0)
  tab.pointer_up()
  (cut, zoomed) = (tab.bounding_box(pin_head(1)), view_of(tab))
  expect cut.x < 0.0 < cut.x + cut.width and zoomed.0 == old_view.0
  expect cut.y + cut.height < tab.bounding_box(css(".almanac")).y
  if each(false, true) {
    tab.finger_down(css(".studio"), 15.0, cut.y + cut.height / 2.0)
    tab.finger_up()
  } else {
    tab.point_at(css(".studio"), 15.0, cut.y + cut.height / 2.0)
    tab.pointer_down()
    tab.press("escape")
    tab.pointer_up()
  }

  expect tab.is_focused("Pin 1") and view_of(tab) == zoomed
  for button in ["Undo", "Redo"] { tab.click(button) }
  expect view_of(tab) == zoomed
}

fn shows_every_pin(tab: BrowserTab) -> Bool {
  is_whole_and_unzoomed(tab) and [1, 2, 3, 4].all(pin => is_in_view(tab, pin))
}

// The model's box in shares of its frame, which is lower once the schemes are under it.
fn zoom_of(tab: BrowserTab) -> (Text, List<F64>) {
  (box, frame) = (tab.bounding_box(css(".model")), tab.bounding_box(css(".stage")))
  (chosen_view(tab), [box.x / frame.width, box.y / frame.height, box.width / frame.width])
}

test "adopting by a key shows the new pins, and adopting by the mouse leaves the zoom" {
  set_time_limit(240s)
  (button, key) = each(("Adopt instead", "enter"), ("Adopt instead", "space"), ("Adopt", "enter"))
  tab = open_desk()
  adopt_hill(tab, "Out Law")
  if button == "Adopt" { tab.click("Give it up") } else { hold_key(tab, 1, "down", steps: 3) }
  for _ in 0..2 { tab.click("Zoom in") }
  tab.click(role(:button, "Vic Tor"))
  zoomed = zoom_of(tab)
  tab.click(button)
  expect zoom_of(tab) == zoomed and not is_in_view(tab, 1) and not is_in_view(tab, 4)

  tab.click("Undo")
  expect zoom_of(tab) == zoomed
  tab.press_in(button, key)
  expect shows_every_pin(tab) and tab.texts(css(".ward h2")) == ["Adopted: Vic Tor"]
}

test "taking pins away changes no view, and a key that brings them back shows them" {
  set_time_limit(120s)
  tab = open_desk()
  adopt_hill(tab, "Out Law")
  hold_key(tab, 4, "down", steps: 3)
  keep_scheme(tab)
  tab.click("The hills")
  tab.press_in("Give it up", "enter")
  expect chosen_view(tab) == "The hills" and tab.count(css(".pin")) == 0
  if each(true, false) { tab.press("ctrl+z") } else { tab.press_in("Open scheme A", "enter") }
  expect shows_every_pin(tab) and tab.texts(css(".date")) == ["1 September"]
}

fn pin_spots(tab: BrowserTab) -> List<(F64, F64)> {
  List.filled_by(tab.count(css(".pin")), index => pin_spot(tab, index + 1))
}

// Every key and button that can now change the pins, as a target and the key to press in it.
fn ways_to_change_pins(tab: BrowserTab) -> List<(Text, Text)> {
  var ways: List<(Text, Text)> = [("Date", "ctrl+z"), ("Date", "ctrl+shift+z")]
  buttons = tab.texts(css(".ward button:enabled:not(.primary), .adopt")) + ["Open scheme A"]
  for i, button in buttons { ways.push((button, ["enter", "space"][i % 2])) }
  ways
}

test "in any view, whatever keys are pressed, a pin that they move or bring out is then in view" {
  set_time_limit(240s)
  (width, height) = each(windows[..2])
  tab = open_window(width, height)
  adopt_hill(tab, "Out Law")
  hold_key(tab, 4, "down", steps: 3)
  keep_scheme(tab)
  var rng = random.new(width), appeared = 0, went = 0
  for _ in 0..24 {
    tab.click(role(:button, ["Out Law", "Vic Tor", "Any Howe"][rng.below(3)]))
    look_elsewhere(tab, edit rng)
    (before, old_view, date) = (pin_spots(tab), view_of(tab), tab.value("Date"))
    ways = ways_to_change_pins(tab)
    (target, key) = ways[rng.below(ways.size)]
    tab.press_in(target, key)

    after = pin_spots(tab)
    changed =
      [1, 2, 3, 4].filter(pin => pin <= after.size and before.get(pin - 1) != after[pin - 1])
    expect (target, key, changed.filter(pin => not is_in_view(tab, pin))) == (target, key, [])
    expect tab.value("Date") == date
    expect view_of(tab) == old_view or (not changed.is_empty() and is_whole_and_unzoomed(tab))
    if before.size < after.size { appeared += 1 }
    if before.size > after.size { went += 1 }
  }

  expect appeared >= 2 and went >= 2
}
