import test_tabs { css, open_tab, wait }

with test_tabs

test "dragging the date goes from September to the solstice" {
  tab = open_tab("/")
  expect tab.texts(css(".date")) == ["1 September"]
  tab.type("Date", "1220")
  expect tab.texts(css(".date")) == ["1 November"]
  tab.type("Date", "2220")
  expect tab.texts(css(".date")) == ["21 December"]
}

test "the race plays at three days a second, until the date is dragged" {
  tab = open_tab("/")
  tab.set_frame_rate(10)
  tab.click("Play")
  wait(2250ms)
  expect tab.texts(css(".date")) == ["7 September"]
  tab.type("Date", "600")
  wait(1s)
  expect tab.texts(css(".date")) == ["1 October"] and tab.is_visible("Play")
}

test "the race stops at the solstice, and replays from the start" {
  tab = open_tab("/")
  tab.type("Date", "2210")
  tab.click("Play")
  wait(1s)
  tab.click("Replay")
  expect tab.texts(css(".date")) == ["1 September"] and tab.is_visible("Pause")
}

test "the sun sinks and the shadows lengthen" {
  tab = open_tab("/")
  expect tab.texts(css(".sun")) == ["Sun 33° · shadows 1.5 × height"]
  tab.type("Date", "2220")
  expect tab.texts(css(".sun")) == ["Sun 9° · shadows 6.1 × height"]
}
