import test_tabs { css, open_tab, role }
import ./reading { attribute }

with test_tabs

test "moving a pin upsets the order, and leaves the old race in pencil" {
  tab = open_tab("/")
  tab.type("Date", "2220")
  tab.click(role(:button, "Out Law"))
  tab.click("Adopt")
  old_order = tab.texts(css(".order .name"))
  old_track = attribute(tab, ".track.ahead", "d")
  old_place = attribute(tab, ".hill-out_law > g:has(.dial)", "transform")
  old_verdict = tab.texts(css(".verdict"))
  pencil = css(".sketch, .old-track, .old-place")
  expect tab.count(pencil) == 0

  for _ in 0..3 { tab.press_in("Pin 1", "down") }

  new_order = tab.texts(css(".order .name"))
  expect new_order != old_order and attribute(tab, ".track.ahead", "d") != old_track
  expect tab.texts(css(".verdict")) != old_verdict
  expect attribute(tab, ".old-out_law", "d") == old_track
  expect attribute(tab, ".sketch-out_law > :nth-child(2)", "transform") == old_place
  for now, name in new_order {
    was = old_order.find(name) else panic("a hill is missing")
    row = "tbody tr:nth-child({now + 1})"
    expect tab.texts(css("{row} .old-place")) == ["{was + 1}"]
    arrow = if now < was { "▲{was - now}" } else if now > was { "▼{now - was}" } else { "" }
    expect tab.texts(css("{row} .gain, {row} .loss")).join("") == arrow
  }

  tab.click("Reset pins")
  expect tab.texts(css(".order .name")) == old_order and tab.count(pencil) == 0
}
