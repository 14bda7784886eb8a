// The date and its playing, and the page as a whole.
import test_tabs { css, open_tab, role, wait }
import ./helpers/readings { result, row_a, scheme_rows }
import ./helpers/steps { keep_scheme, lay_in_pencil, open_desk }

with test_tabs

test "the README's example runs as it's shown" {
  set_time_limit(120s)
  tab = open_desk()
  tab.type("Date", "2220")
  order = tab.texts(css(".order .name"))
  expect order[0] == "Eider Down" and order[9] == "Out Law"
  expect tab.texts(css(".doing"))[9] == "95 mm short"
  tab.click(role(:button, "Out Law"))
  expect tab.has_text(css(".verdict"), "It loses 29.85 days of sun.")
  tab.click(css("li:nth-child(1) .theft"))
  expect tab.texts(css(".date")) == ["17 September"] and tab.count(css(".on-table + .plum")) == 1
  expect tab.texts(css(".theft.now .thief")) == ["Sod’s Law"]

  tab.click("Adopt")
  expect tab.count(css(".pin")) == 4
  tab.click("Pin 1")
  for _ in 0..3 { tab.press("down") }
  expect result(tab) == "6th, finished 6 Dec"
  tab.type("Date", "2220")
  expect tab.texts(css("tr:has([aria-pressed=true]) .gain")) == ["▲4"]
  expect tab.texts(css(".order .name"))[2] == "Eider Down"
  keep_scheme(tab)
  lay_in_pencil(tab, "Scheme A, Out Law")
  expect scheme_rows(tab) == [row_a] and tab.value("In pencil") == "a"
}

test "dragging the date goes from September to the solstice" {
  tab = open_tab("/")
  expect tab.texts(css(".date")) == ["1 September"]
  tab.type("Date", "1220")
  expect tab.texts(css(".date")) == ["1 November"]
  tab.type("Date", "2220")
  expect tab.texts(css(".date")) == ["21 December"]
}

test "the race plays at three days a second, until the date is dragged" {
  tab = open_tab("/")
  tab.set_frame_rate(10)
  tab.click("Play")
  wait(2250ms)
  expect tab.texts(css(".date")) == ["7 September"]
  tab.type("Date", "600")
  wait(1s)
  expect tab.texts(css(".date")) == ["1 October"] and tab.is_visible("Play")
}

test "the race stops at the solstice, and replays from the start" {
  tab = open_tab("/")
  tab.type("Date", "2210")
  tab.click("Play")
  wait(1s)
  tab.click("Replay")
  expect tab.texts(css(".date")) == ["1 September"] and tab.is_visible("Pause")
}

test "the sun sinks and the shadows lengthen" {
  tab = open_tab("/")
  expect tab.texts(css(".sun")) == ["Sun 33° · shadows 1.5 × height"]
  tab.type("Date", "2220")
  expect tab.texts(css(".sun")) == ["Sun 9° · shadows 6.1 × height"]
}

test "the left and right keys move the date by a day, and stop at the ends" {
  tab = open_tab("/")
  tab.press_in("Date", "left")
  tab.press_in("Date", "right")
  expect tab.texts(css(".date")) == ["2 September"]
}

test "on a phone, a hill can be tapped and adopted, and a finger moves its pins" {
  set_time_limit(120s)
  tab = test_tabs.open_blank_tab()
  tab.add_touch_screen()
  tab.visit("/")
  tab.resize(390, 800)
  tab.tap(css(".hill-vic_tor"))
  expect tab.bounding_box("Adopt").overlaps(tab.bounding_box(css(".notes")))
  tab.tap("Adopt")
  expect tab.bounding_box(css(".result")).overlaps(tab.bounding_box(css(".notes")))
  expect not tab.overflows_horizontally(css("html"))
  pin = tab.bounding_box("Pin 2")
  tab.finger_down(css(".studio"), pin.x + 20.0, pin.y + 20.0)
  tab.finger_move(css(".studio"), pin.x + 30.0, pin.y - 10.0)
  tab.finger_up()
  expect tab.texts(css(".was")) == ["was 4th, finished 1 Dec"]
}

test "a hill can be clicked while the model is zoomed in" {
  tab = open_tab("/")
  tab.click("Zoom in")
  wait(1s)
  hill = tab.bounding_box(css(".hill-eider_down"))
  tab.point_at(css(".studio"), hill.x + hill.width / 2.0, hill.y + hill.height / 2.0)
  tab.pointer_down()
  tab.pointer_up()
  expect tab.attribute(role(:button, "Eider Down"), "aria-pressed") == "true"
}

test "nothing that's done at random breaks the page" {
  set_time_limit(120s)
  tab = open_tab("/")
  tab.set_frame_rate(2)
  tab.run_random_steps(40)
}
