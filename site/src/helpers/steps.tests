// What a player does on the page, for all of the page tests.
import test_tabs { BrowserTab, css, open_tab, role }
import ../rules/hills { Hill }
import ../rules/point { at_mm }
import ../rules/route { Route }
import ../rules/scheme { Letter, Scheme }
import ./readings { pin_head }

pub fn open_window(width: Int, height: Int) -> BrowserTab {
  tab = open_tab("/")
  tab.resize(width, height)
  tab
}

pub fn open_desk() -> BrowserTab { open_window(1440, 860) }

pub fn adopt_hill(tab: BrowserTab, title: Str) {
  tab.click(role(:button, title))
  tab.click(if tab.count(css(".pin")) == 0 { "Adopt" } else { "Adopt instead" })
}

// The race is run just once, however many steps the key is held for.
pub fn hold_key(tab: BrowserTab, pin: Int, key: Str, steps: Int = 1) {
  tab.focus("Pin {pin}")
  tab.key_down(key)
  for _ in 1..steps { tab.key_repeat(key) }
  tab.key_up(key)
}

// Takes a pin by its head with the mouse, and moves it by this many pixels without letting go.
pub fn pull_pin(tab: BrowserTab, pin: Int, right: F64, down: F64) {
  head = tab.bounding_box(pin_head(pin))
  tab.point_at(css(".studio"), head.x + 9.0, head.y + 9.0)
  tab.pointer_down()
  tab.point_at(css(".studio"), head.x + 9.0 + right, head.y + 9.0 + down)
}

// Adopts Out Law, and moves its first pin 75 mm west, which takes it from 10th place to 6th.
pub fn reroute_out_law(tab: BrowserTab) {
  adopt_hill(tab, "Out Law")
  hold_key(tab, 1, "down", steps: 3)
}

pub fn keep_scheme(tab: BrowserTab) { tab.click("Keep this scheme") }

// Files a scheme as another tab would, without running its race. Its result is made up.
pub fn plant_scheme(tab: BrowserTab, letter: Letter, is_heard: Bool = true) {
  var route = Route.usual(:tumble_down)
  route.move_pin(0, at_mm(730, 100 + 25 * Int(letter)))
  scheme = Scheme { letter, hill: Hill.tumble_down, route, outcome: "10th, finished 20 Dec" }
  tab.store(:unsent, "scheme/{letter.title}", scheme.written(), is_heard: is_heard)
}

pub fn lay_in_pencil(tab: BrowserTab, choice: Str) { tab.type("In pencil", choice) }
