// The date and its playing, and the page as a whole.
import test_tabs { css, open_tab, role, wait }

with test_tabs

test "dragging the date goes from September to the solstice" {
  tab = open_tab("/")
  expect tab.texts(css(".date")) == ["1 September"]
  tab.type("Date", "1220")
  expect tab.texts(css(".date")) == ["1 November"]
  tab.type("Date", "2220")
  expect tab.texts(css(".date")) == ["21 December"]
}

test "the race plays at three days a second, until the date is dragged" {
  tab = open_tab("/")
  tab.set_frame_rate(10)
  tab.click("Play")
  wait(2250ms)
  expect tab.texts(css(".date")) == ["7 September"]
  tab.type("Date", "600")
  wait(1s)
  expect tab.texts(css(".date")) == ["1 October"] and tab.is_visible("Play")
}

test "the race stops at the solstice, and replays from the start" {
  tab = open_tab("/")
  tab.type("Date", "2210")
  tab.click("Play")
  wait(1s)
  tab.click("Replay")
  expect tab.texts(css(".date")) == ["1 September"] and tab.is_visible("Pause")
}

test "the sun sinks and the shadows lengthen" {
  tab = open_tab("/")
  expect tab.texts(css(".sun")) == ["Sun 33° · shadows 1.5 × height"]
  tab.type("Date", "2220")
  expect tab.texts(css(".sun")) == ["Sun 9° · shadows 6.1 × height"]
}

test "the left and right keys move the date by a day, and stop at the ends" {
  tab = open_tab("/")
  tab.press_in("Date", "left")
  tab.press_in("Date", "right")
  expect tab.texts(css(".date")) == ["2 September"]
}

test "on a phone, a hill can be tapped and adopted, and a finger moves its pins" {
  set_time_limit(120s)
  tab = test_tabs.open_blank_tab()
  tab.add_touch_screen()
  tab.visit("/")
  tab.resize(390, 800)
  tab.tap(css(".hill-vic_tor"))
  expect tab.bounding_box("Adopt").overlaps(tab.bounding_box(css(".notes")))
  tab.tap("Adopt")
  expect tab.bounding_box(css(".result")).overlaps(tab.bounding_box(css(".notes")))
  expect not tab.overflows_horizontally(css("html"))
  pin = tab.bounding_box("Pin 2")
  tab.finger_down(css(".studio"), pin.x + 20.0, pin.y + 20.0)
  tab.finger_move(css(".studio"), pin.x + 30.0, pin.y - 10.0)
  tab.finger_up()
  expect tab.texts(css(".was")) == ["was 4th, finished 1 Dec"]
}

test "a hill can be clicked while the model is zoomed in" {
  tab = open_tab("/")
  tab.click("Zoom in")
  wait(1s)
  hill = tab.bounding_box(css(".hill-eider_down"))
  tab.point_at(css(".studio"), hill.x + hill.width / 2.0, hill.y + hill.height / 2.0)
  tab.pointer_down()
  tab.pointer_up()
  expect tab.attribute(role(:button, "Eider Down"), "aria-pressed") == "true"
}

test "nothing that's done at random breaks the page" {
  set_time_limit(120s)
  tab = open_tab("/")
  tab.set_frame_rate(2)
  tab.run_random_steps(40)
}
