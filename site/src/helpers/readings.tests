// What the page tests read back from the page. None of it uses the page's own geometry.
import test_tabs { BrowserTab, css }

pub fn attribute(tab: BrowserTab, selector: Str, name: Str) -> Text {
  tab.attribute(css(selector), name) else panic("{selector} has no {name}")
}

pub fn numbers(text: Str) -> List<F64> {
  var spaced = ""
  for c in text.bytes {
    spaced.push(if c is '0'..='9' | '.' | '-' { c } else { ' ' })
  }

  spaced.split(' ').list().filter_map(word => word.to_float())
}

pub fn number(tab: BrowserTab, selector: Str, name: Str) -> F64 {
  numbers(attribute(tab, selector, name))[0]
}

// Whether path data is filled at a point, going by the angle through which it turns round it.
pub fn is_filled(path: Str, x: F64, y: F64) -> Bool {
  var angle = 0.0
  for polygon in path.split('Z') {
    corners = numbers(polygon)
    for i in 0..corners.size by 2 {
      next = (i + 2) % corners.size
      (ax, ay, bx, by) =
        (corners[i] - x, corners[i + 1] - y, corners[next] - x, corners[next + 1] - y)
      angle += (ax * by - ay * bx).atan2(ax * bx + ay * by)
    }
  }

  angle.abs() > 3.0
}

// Whether all of this shows in the notes, without scrolling them or the page.
pub fn is_in_sight(tab: BrowserTab, selector: Str, window_height: Int) -> Bool {
  notes = tab.bounding_box(css(".notes"))
  (top, bottom) = (max(notes.y, 0.0), min(notes.y + notes.height, F64(window_height)))
  boxes = tab.bounding_boxes(css(selector))
  not boxes.is_empty() and boxes.all(it => top - 1.0 <= it.y and it.y + it.height <= bottom + 1.0)
}

pub fn pin_head(pin: Int) -> Text { css("[aria-label='Pin {pin}'] .head") }

// Where the thread meets a pin, in millimeters south and east.
pub fn pin_spot(tab: BrowserTab, pin: Int) -> (F64, F64) {
  thread = numbers(attribute(tab, ".thread", "d"))
  (thread[2 * pin] / 100.0, thread[2 * pin + 1] / 100.0)
}

pub fn chosen_view(tab: BrowserTab) -> Text { tab.texts(css(".views [aria-pressed=true]"))[0] }

pub fn result(tab: BrowserTab) -> Text { tab.texts(css(".result"))[0] }

// The adopted hill's result, and then the one in pencil if there is one.
pub fn results(tab: BrowserTab) -> List<Text> { tab.texts(css(".result, .was")) }

// The rows of the survey's table, with its totals last.
pub fn losses(tab: BrowserTab) -> List<Text> {
  tab.texts(css(".losses td")).chunks(4).map(cells => cells.join(" "))
}

// The rows that Out Law's first pin makes, when it's three steps down and when it's one step left.
pub const row_a = "A Out Law 6th, finished 6 Dec"
pub const row_b = "B Out Law 7th, finished 18 Dec"

pub fn scheme_rows(tab: BrowserTab) -> List<Text> {
  (hills, outcomes) = (tab.texts(css(".whose")), tab.texts(css(".outcome")))
  letters = tab.texts(css(".letter"))
  List.filled_by(letters.size, i => "{letters[i]} {hills[i]} {outcomes[i]}")
}
