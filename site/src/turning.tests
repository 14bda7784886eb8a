// Where the race turned, as the page tells it.
import test_tabs { BrowserTab, css, role }
import ./rules/hills { Hill }
import ./scheming { adopt, make_a, nudge, open_desk, results }

with test_tabs

test "the races part at the first tick that has a sketch" {
  set_time_limit(240s)
  tab = open_desk()
  make_a(tab)
  tab.click("Play")
  tab.press_in("The races part on 3 Sep, at Out Law", "enter")
  expect tab.value("Date") == "53" and tab.is_visible("Play")
  expect tab.count(css(".sketch")) == 1 and tab.count(css(".sketch-out_law")) == 1
  tab.type("Date", "52")
  expect tab.count(css(".sketch")) == 0
}

test "races with different pins may part late, or never" {
  set_time_limit(240s)
  tab = open_desk()
  adopt(tab, "Impos Tor")
  nudge(tab, 4, "right")
  expect results(tab) == ["6th, finished 6 Dec", "was 6th, finished 6 Dec"]
  expect tab.texts(css(".parting")) == ["The races never part"]

  adopt(tab, "Out Law")
  nudge(tab, 4, "down")
  tab.click("The races part on 27 Nov, at Out Law")
  expect tab.value("Date") == "1743"
}

test "ties can go by the hills' numbers, since that's how they're listed on 1 September" {
  expect open_desk().texts(css(".order .name")) == Hill.all.map(hill => "{hill.title}")
}
