// How a pin is taken hold of, moved and let go, and which one a press takes.
import random
import test_tabs { BrowserTab, css, open_tab, role, wait }
import ./helpers/readings { attribute, number, pin_head, pin_spot, result }
import ./helpers/steps { adopt_hill, hold_key, open_desk, open_window, pull_pin }

with test_tabs

test "a dragged pin stays under the pointer, and the race is run again when it's let go" {
  set_time_limit(120s)
  tab = open_tab("/")
  adopt_hill(tab, "Specta Tor")
  tab.resize(1440, 840)
  if each(false, true) {
    tab.click("Zoom in")
    wait(1s)
  }

  before = tab.bounding_box("Pin 1")
  pull_pin(tab, 1, 40.0, -50.0)
  expect result(tab) == "3rd, finished 29 Nov"
  tab.pointer_up()
  after = tab.bounding_box("Pin 1")
  expect after.x.is_near(before.x + 40.0, 1.5) and after.y.is_near(before.y - 50.0, 1.5)
  expect result(tab) != "3rd, finished 29 Nov"
  expect tab.texts(css(".was")) == ["was 3rd, finished 29 Nov"]
}

test "Escape puts a pin back in the middle of a drag" {
  tab = open_tab("/")
  adopt_hill(tab, "Specta Tor")
  usual = pin_spot(tab, 1)
  pull_pin(tab, 1, 40.0, -50.0)
  expect pin_spot(tab, 1) != usual
  tab.press("escape")
  tab.point_at(css(".studio"), 300.0, 300.0)
  tab.pointer_up()
  expect pin_spot(tab, 1) == usual and tab.is_disabled("Reset pins")
}

test "a pin that's dragged off the table stops at the corner of its band" {
  tab = open_tab("/")
  adopt_hill(tab, "Specta Tor")
  pull_pin(tab, 1, 0.0, 0.0)
  tab.point_at(css(".studio"), 300.0, 1.0)
  tab.pointer_up()
  expect pin_spot(tab, 1) == (570.0, 975.0)
}

test "clicking a pin without moving it changes nothing" {
  tab = open_tab("/")
  adopt_hill(tab, "Specta Tor")
  pull_pin(tab, 1, 0.0, 0.0)
  tab.pointer_up()
  expect tab.is_disabled("Reset pins") and tab.count(css(".band")) == 0
}

// The pin that a press here takes hold of, going by the band that's shown for it.
fn pin_taken_at(tab: BrowserTab, x: F64, y: F64) -> Int {
  tab.point_at(css(".studio"), x, y)
  tab.pointer_down()
  band_start = number(tab, ".band", "x").to_int_clamped()
  tab.pointer_up()
  1 + (band_start - 57_000) / 36_000
}

test "on a phone, a pin can be taken by its head when the next one is close by" {
  set_time_limit(120s)
  tab = open_window(390, 800)
  adopt_hill(tab, "Out Law")
  hold_key(tab, 1, "right", steps: 6)
  hold_key(tab, 2, "left", steps: 6)
  hold_key(tab, 2, "down", steps: 2)
  head = tab.bounding_boxes(css(".pin .head"))[0]
  expect pin_taken_at(tab, head.x + head.width / 2.0, head.y + head.height / 2.0) == 1
}

test "however close two pins are, a press on a head takes the pin that's seen there" {
  set_time_limit(240s)
  (width, height) = each((390, 800), (1440, 860))
  var rng = random.new(1)
  tab = open_window(width, height)
  adopt_hill(tab, "Out Law")

  // The pins go in pairs to the edges of their bands, and each pair then passes step by step.
  for pin in 1..=4 {
    hold_key(tab, pin, if pin % 2 == 1 { "right" } else { "left" }, steps: 7)
  }

  for _ in 0..5 {
    for pin in [2, 4] { hold_key(tab, pin, "down", steps: 2 + rng.below(2)) }

    heads = tab.bounding_boxes(css(".pin .head"))
    radius = heads[0].width / 2.0
    middles = heads.map(head => (head.x + radius, head.y + radius))
    for i, middle in middles {
      angle = rng.float() * 360.0.to_radians()
      (x, y) = (middle.0 + 0.7 * radius * angle.cos(), middle.1 + 0.7 * radius * angle.sin())

      // The focused head, with its rim, is drawn over any other, and a later one over an earlier.
      over = [0, 1, 2, 3].filter(
        j => j != i
          and (tab.is_focused("Pin {j + 1}") or (j > i and not tab.is_focused("Pin {i + 1}")))
      )
      if over.any(j => (middles[j].0 - x).hypot(middles[j].1 - y) < 1.25 * radius) { continue }
      expect pin_taken_at(tab, x, y) == i + 1
    }
  }
}

test "where two heads meet, the focused one is on top, and Tab keeps its order" {
  set_time_limit(120s)
  (width, height) = each((390, 800), (1440, 860))
  tab = open_window(width, height)
  adopt_hill(tab, "Out Law")
  hold_key(tab, 1, "right", steps: 7)
  hold_key(tab, 2, "left", steps: 7)
  hold_key(tab, 2, "down", steps: 9)
  heads = tab.bounding_boxes(css(".pin .head"))
  expect heads[0].overlaps(heads[1])
  x = (heads[0].x + heads[1].x + heads[0].width) / 2.0
  y = (heads[0].y + heads[1].y + heads[0].height) / 2.0

  tab.focus("Pin 1")
  expect pin_taken_at(tab, x, y) == 1
  tab.press("tab")
  expect tab.is_focused("Pin 2") and pin_taken_at(tab, x, y) == 2
  tab.press("shift+tab")
  expect tab.is_focused("Pin 1") and pin_taken_at(tab, x, y) == 1
  tab.focus("Date")
  expect pin_taken_at(tab, x, y) == 2
}

fn let_go_elsewhere(tab: BrowserTab) {
  tab.point_at(css(".studio"), 5.0, 5.0)
  tab.pointer_up()
}

test "a pin isn't left hanging if the view is changed while it's dragged" {
  set_time_limit(120s)
  tab = open_desk()
  adopt_hill(tab, "Out Law")
  pull_pin(tab, 1, 10.0, -10.0)
  tab.press_in("The hills", "enter")
  let_go_elsewhere(tab)
  expect tab.count(css(".band")) == 0
}

test "whatever is pressed during a drag, no pin is still held once the pointer is up" {
  set_time_limit(240s)
  tab = open_desk()
  adopt_hill(tab, "Out Law")
  for button in [
    "The hills", "Watch it run", "Zoom in", "Vic Tor", "Adopt instead", "Close the survey", "Undo",
    "Reset pins", "Give it up",
  ] {
    hold_key(tab, 3, "up")
    pull_pin(tab, 1, 10.0, -10.0)
    expect tab.count(css(".band")) == 1
    tab.press_in(role(:button, button), "enter")
    let_go_elsewhere(tab)
    expect tab.count(css(".band")) == 0
    for framing in ["The hills", "Whole table"] { tab.click(framing) }
    tab.type("Date", "0")
  }
}

test "a held arrow moves its pin at once, but reruns the race only when it's let go, as one step" {
  set_time_limit(120s)
  tab = open_desk()
  adopt_hill(tab, "Out Law")
  tab.focus("Pin 1")
  for step, east in [395.0, 370.0, 345.0] {
    if step == 0 { tab.key_down("down") } else { tab.key_repeat("down") }
    expect pin_spot(tab, 1) == (730.0, east) and result(tab) == "10th, 95 mm short"
  }

  tab.key_up("down")
  expect result(tab) == "6th, finished 6 Dec"
  tab.click("Undo")
  expect result(tab) == "10th, 95 mm short" and tab.is_disabled("Reset pins")
  tab.click("Redo")
  expect result(tab) == "6th, finished 6 Dec"
}

test "tabbing away from a pin pushes it in, though its arrow is still held" {
  set_time_limit(120s)
  tab = open_desk()
  adopt_hill(tab, "Out Law")
  tab.focus("Pin 1")
  tab.key_down("down")
  tab.press("tab")
  expect tab.is_focused("Pin 2") and result(tab) == "10th, 272 mm short"
  (screen, route) = (tab.screen(), attribute(tab, ".thread", "d"))
  tab.key_up("down")
  expect tab.is_focused("Pin 2") and tab.screen() == screen
  expect attribute(tab, ".thread", "d") == route
}

test "a pin follows a finger, and goes back if the browser cancels the touch" {
  set_time_limit(120s)
  tab = open_window(390, 800)
  adopt_hill(tab, "Out Law")
  head = tab.bounding_box(pin_head(1))
  (x, y) = (head.x + head.width / 2.0, head.y + head.height / 2.0)
  tab.finger_down(css(".studio"), x, y)
  tab.finger_move(css(".studio"), x + 20.0, y - 30.0)
  pulled = tab.bounding_box(pin_head(1))
  expect pulled.x.is_near(head.x + 20.0, 1.0) and pulled.y.is_near(head.y - 30.0, 1.0)
  expect result(tab) == "10th, 95 mm short" and tab.is_disabled("Reset pins")
  tab.cancel_touch()
  expect tab.bounding_box(pin_head(1)) == head and tab.count(css(".band")) == 0
  expect result(tab) == "10th, 95 mm short" and tab.is_disabled("Reset pins")
}

test "an arrow takes a pin over from the pointer, which then neither moves it nor pushes it in" {
  set_time_limit(120s)
  tab = open_desk()
  adopt_hill(tab, "Out Law")
  pull_pin(tab, 1, 10.0, -10.0)
  (south, east) = pin_spot(tab, 1)
  tab.key_down("down")
  let_go_elsewhere(tab)
  expect pin_spot(tab, 1).0 == south and pin_spot(tab, 1).1.is_near(east - 25.0, 0.001)
  expect tab.count(css(".band")) == 1 and tab.is_disabled("Reset pins")
  tab.key_up("down")
  expect tab.count(css(".band")) == 0 and tab.is_enabled("Reset pins")
}
