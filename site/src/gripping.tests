// Which pin the pointer takes, and whether it lets go.
import test_tabs { BrowserTab, css, open_tab, role }
import ./reading { number }

with test_tabs

fn adopting_out_law(width: Int, height: Int) -> BrowserTab {
  tab = open_tab("/")
  tab.resize(width, height)
  tab.click(role(:button, "Out Law"))
  tab.click("Adopt")
  tab
}

fn hold_key(tab: BrowserTab, pin: Int, key: Str, steps: Int) {
  tab.focus("Pin {pin}")
  tab.key_down(key)
  for _ in 1..steps { tab.key_repeat(key) }
  tab.key_up(key)
}

// The pin that a press here takes hold of, going by the band that's shown for it.
fn pin_taken_at(tab: BrowserTab, x: F64, y: F64) -> Int {
  tab.point_at(css(".studio"), x, y)
  tab.pointer_down()
  band_start = number(tab, ".band", "x").to_int_clamped()
  tab.pointer_up()
  1 + (band_start - 57_000) / 36_000
}

test "on a phone, a pin can be taken by its head when the next one is close by" {
  set_time_limit(120s)
  tab = adopting_out_law(390, 800)
  hold_key(tab, 1, "right", 6)
  hold_key(tab, 2, "left", 6)
  hold_key(tab, 2, "down", 2)
  head = tab.bounding_boxes(css(".pin .head"))[0]
  expect pin_taken_at(tab, head.x + head.width / 2.0, head.y + head.height / 2.0) == 1
}
