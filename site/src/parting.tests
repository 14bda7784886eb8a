// The line that says where the race on the table parts from the one in pencil.
import test_tabs { css }
import ./helpers/readings { losses, results }
import ./helpers/steps { adopt_hill, hold_key, open_desk, reroute_out_law }
import ./rules/hills { Hill }

with test_tabs

test "the races part at the first tick that has a sketch" {
  set_time_limit(240s)
  tab = open_desk()
  reroute_out_law(tab)
  tab.click("Play")
  tab.press_in("The races part on 3 Sep, at Out Law", "enter")
  expect tab.value("Date") == "53" and tab.is_visible("Play")
  expect tab.count(css(".sketch")) == 1 and tab.count(css(".sketch-out_law")) == 1
  tab.type("Date", "52")
  expect tab.count(css(".sketch")) == 0
}

test "races with different pins may part late, or never" {
  set_time_limit(240s)
  tab = open_desk()
  adopt_hill(tab, "Impos Tor")
  hold_key(tab, 4, "right")
  expect results(tab) == ["6th, finished 6 Dec", "was 6th, finished 6 Dec"]
  expect tab.texts(css(".parting")) == ["The races never part"]

  adopt_hill(tab, "Out Law")
  hold_key(tab, 4, "down")
  tab.click("The races part on 27 Nov, at Out Law")
  expect tab.value("Date") == "1743"
  expect losses(tab) == [
    "Vic Tor 9.20 8.85 +0.35", "Sod’s Law 5.65 5.65 0.00", "Impos Tor 0.70 0.70 0.00",
    "Bye Law 14.65 14.65 0.00", "In all 30.20 29.85 +0.35",
  ]
}

test "ties can go by the hills' numbers, since that's how they're listed on 1 September" {
  expect open_desk().texts(css(".order .name")) == Hill.all.map(hill => "{hill.title}")
}
