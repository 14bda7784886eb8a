// Whether the keyboard shows the pins that it focuses and moves.
import test_tabs { BrowserTab, css, open_tab, role }
import ./reading { attribute }

with test_tabs

fn adopting_out_law(width: Int = 1440, height: Int = 860) -> BrowserTab {
  tab = open_tab("/")
  tab.resize(width, height)
  tab.click(role(:button, "Out Law"))
  tab.click("Adopt")
  tab
}

fn result(tab: BrowserTab) -> Text { tab.texts(css(".result"))[0] }

fn framing(tab: BrowserTab) -> Text { tab.texts(css(".views [aria-pressed=true]"))[0] }

fn head_of(pin: Int) -> Text { css("[aria-label='Pin {pin}'] .head") }

// The head is wholly inside the model's frame and the window, and no control lies over it.
fn is_in_view(tab: BrowserTab, pin: Int) -> Bool {
  (head, frame) = (tab.bounding_box(head_of(pin)), tab.bounding_box(css(".stage")))
  frame.x <= head.x
    and head.x + head.width <= frame.x + frame.width
    and max(frame.y, 0.0) <= head.y
    and head.y + head.height <= frame.y + frame.height
    and not tab.bounding_boxes(css(".almanac, .stage button")).any(it => it.overlaps(head))
}

test "tabbing to a pin that's off the screen shows the whole table" {
  set_time_limit(120s)
  tab = adopting_out_law()
  tab.click("The hills")
  expect not is_in_view(tab, 4)
  tab.focus("The table")
  for _ in 0..4 { tab.press("tab") }

  expect framing(tab) == "Whole table" and is_in_view(tab, 4) and tab.is_focused("Pin 4")
  expect tab.texts(css(".date")) == ["1 September"] and result(tab) == "10th, 95 mm short"
  tab.press("down")
  expect result(tab) == "10th, 54 mm short"
  tab.click("Undo")
  expect result(tab) == "10th, 95 mm short" and tab.is_disabled("Reset pins")
}

test "focusing a pin that's in view leaves the view alone" {
  set_time_limit(120s)
  tab = adopting_out_law()
  for _ in 0..3 { tab.press_in("Pin 1", "down") }

  tab.type("Date", "1300")
  tab.click("The hills")
  tab.focus("Pin 3")
  expect framing(tab) == "The hills"
  tab.focus("Pin 1")
  expect framing(tab) == "Whole table" and tab.is_focused("Pin 1")
  expect result(tab) == "6th, finished 6 Dec" and tab.value("Date") == "1300"
}

test "an arrow with Alt, Ctrl or Meta moves no pin" {
  set_time_limit(120s)
  tab = adopting_out_law()
  route = attribute(tab, ".thread", "d")
  for modifier in ["alt", "ctrl", "meta"] {
    for arrow in ["left", "up", "right", "down"] {
      tab.press_in("Pin 1", "{modifier}+{arrow}")
      expect attribute(tab, ".thread", "d") == route
    }
  }

  expect tab.count(css(".old-track")) == 0 and result(tab) == "10th, 95 mm short"
  tab.press("left")
  expect tab.count(css(".old-track")) == 12 and result(tab) == "7th, finished 18 Dec"
}
