import test_tabs { BrowserTab, css, open_tab, role }
import ./reading { attribute }
import ./rules/hills { Hill }

with test_tabs

test "moving a pin upsets the order, and leaves the old race in pencil" {
  tab = open_tab("/")
  tab.type("Date", "2220")
  tab.click(role(:button, "Out Law"))
  tab.click("Adopt")
  old_order = tab.texts(css(".order .name"))
  old_track = attribute(tab, ".track.ahead", "d")
  old_place = attribute(tab, ".hill-out_law > g:has(.dial)", "transform")
  old_verdict = tab.texts(css(".verdict"))
  pencil = css(".sketch, .old-track, .old-place")
  expect tab.count(pencil) == 0

  for _ in 0..3 { tab.press_in("Pin 1", "down") }

  new_order = tab.texts(css(".order .name"))
  expect new_order != old_order and attribute(tab, ".track.ahead", "d") != old_track
  expect tab.texts(css(".verdict")) != old_verdict
  expect attribute(tab, ".old-out_law", "d") == old_track
  expect attribute(tab, ".sketch-out_law > :nth-child(2)", "transform") == old_place
  for now, name in new_order {
    was = old_order.find(name) else panic("a hill is missing")
    row = "tbody tr:nth-child({now + 1})"
    expect tab.texts(css("{row} .old-place")) == ["{was + 1}"]
    arrow = if now < was { "▲{was - now}" } else if now > was { "▼{now - was}" } else { "" }
    expect tab.texts(css("{row} .gain, {row} .loss")).join("") == arrow
  }

  tab.click("Reset pins")
  expect tab.texts(css(".order .name")) == old_order and tab.count(pencil) == 0
}

fn bottom_cards(tab: BrowserTab) -> List<Text> {
  Hill.all.map(hill => attribute(tab, ".hill-{hill.name} > g:has(.dial)", "transform"))
}

test "partway through, the sketches and the old places are the original race's on that date" {
  set_time_limit(120s)
  date = each("900", "1790")
  tab = open_tab("/")
  tab.type("Date", date)
  (old_order, old_cards) = (tab.texts(css(".order .name")), bottom_cards(tab))
  tab.type("Date", "0")
  tab.click(role(:button, "Out Law"))
  tab.click("Adopt")
  for _ in 0..3 { tab.press_in("Pin 1", "down") }

  // No hill has left its old place yet.
  expect tab.count(css(".sketch")) == 0 and tab.count(css(".old-track")) == 12

  tab.type("Date", date)
  sketched = Hill.all.filter(hill => tab.count(css(".sketch-{hill.name}")) == 1)
  expect sketched.size >= 3
  for hill in sketched {
    sketch = attribute(tab, ".sketch-{hill.name} > :nth-child(2)", "transform")
    expect sketch == old_cards[Int(hill)]
  }

  new_order = tab.texts(css(".order .name"))
  expect new_order != old_order
  expect tab.texts(css(".old-place"))
    == new_order.filter_map(name => old_order.find(name)).map(was => "{was + 1}")
}
