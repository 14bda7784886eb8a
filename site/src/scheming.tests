// Helpers that make the ticket's schemes on the page, and read the list back.
import test_tabs { BrowserTab, css, open_tab, role }
import ./rules/hills { Hill }
import ./rules/point { at_mm }
import ./rules/route { Route }
import ./rules/scheme { Letter, Scheme }

pub const row_a = "A Out Law 6th, finished 6 Dec"
pub const row_b = "B Out Law 7th, finished 18 Dec"

pub fn open_desk() -> BrowserTab {
  tab = open_tab("/")
  tab.resize(1440, 860)
  tab
}

pub fn adopt(tab: BrowserTab, title: Str) {
  tab.click(role(:button, title))
  tab.click(css(".adopt"))
}

// Holding the key runs the race just once.
pub fn nudge(tab: BrowserTab, pin: Int, key: Str, steps: Int = 1) {
  tab.focus("Pin {pin}")
  tab.key_down(key)
  for _ in 1..steps { tab.key_repeat(key) }
  tab.key_up(key)
}

pub fn make_a(tab: BrowserTab) {
  adopt(tab, "Out Law")
  nudge(tab, 1, "down", steps: 3)
}

pub fn keep(tab: BrowserTab) { tab.click("Keep this scheme") }

// Files a scheme as another tab would, without running its race. Its result is made up.
pub fn plant(tab: BrowserTab, letter: Letter, is_heard: Bool = true) {
  var route = Route.usual(:tumble_down)
  route.move_pin(0, at_mm(730, 100 + 25 * Int(letter)))
  scheme = Scheme { letter, hill: Hill.tumble_down, route, outcome: "10th, finished 20 Dec" }
  tab.store(:unsent, "scheme/{letter.title}", scheme.written(), is_heard: is_heard)
}

pub fn letters(tab: BrowserTab) -> Text { tab.texts(css(".letter")).join("") }

pub fn rows(tab: BrowserTab) -> List<Text> {
  (hills, outcomes) = (tab.texts(css(".whose")), tab.texts(css(".outcome")))
  names = tab.texts(css(".letter"))
  List.filled_by(names.size, i => "{names[i]} {hills[i]} {outcomes[i]}")
}

pub fn marked(tab: BrowserTab) -> Text {
  tab.texts(css(".scheme[aria-current=true] .letter")).join("")
}

// The result, and then the one in pencil if there is one.
pub fn results(tab: BrowserTab) -> List<Text> { tab.texts(css(".result, .was")) }

pub fn in_pencil(tab: BrowserTab) -> Text { tab.value("In pencil") }

pub fn lay_in_pencil(tab: BrowserTab, choice: Str) { tab.type("In pencil", choice) }

// A hill's place on this date, and then its place in pencil if there is one.
pub fn places(tab: BrowserTab, title: Str) -> List<Text> {
  row = tab.texts(css(".order .name")).find(title) else panic("{title} isn't listed")
  tab.texts(css(".order tr:nth-child({row + 1}) :is(td.place, .old-place)"))
}

// The rows of the survey's table, with its totals last.
pub fn losses(tab: BrowserTab) -> List<Text> {
  tab.texts(css(".losses td")).chunks(4).map(cells => cells.join(" "))
}
