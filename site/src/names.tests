// Measures the names on the model, as the browser has drawn them.
import test_tabs { BrowserTab, css, open_tab, role }

with test_tabs

fn expect_no_overlaps(tab: BrowserTab) {
  names = tab.bounding_boxes(css(".tag text, .model .pencil, .who"))
  heads = if tab.count(css(".pin")) == 0 { [] } else { tab.bounding_boxes(css(".pin .head")) }
  for i, name in names {
    expect (names[..i] + heads).filter(other => other.overlaps(name)) == []
  }
}

fn with_out_law_rerouted() -> BrowserTab {
  tab = open_tab("/")
  tab.click(role(:button, "Out Law"))
  tab.click("Adopt")
  for _ in 0..3 { tab.press_in("Pin 1", "down") }

  tab
}

test "with two races to compare, no name overlaps another or a pin's head" {
  set_time_limit(120s)
  tab = with_out_law_rerouted()
  for (width, height) in [(1440, 860), (390, 800)] {
    tab.resize(width, height)
    for date in ["1300", "2220"] {
      tab.type("Date", date)
      for framing in ["The hills", "Whole table"] {
        tab.click(framing)
        expect_no_overlaps(tab)
        expect tab.texts(css(".tag")).any(name => name.ends_with("Out Law"))
        expect tab.count(css(".model .pencil")) > 0 and tab.count(css(".pin .head")) == 4
      }
    }
  }
}

test "all twelve names are there on 1 September" {
  tab = open_tab("/")
  tab.resize(1440, 860)
  for framing in ["The hills", "Whole table"] {
    tab.click(framing)
    expect tab.texts(css(".tag")) == tab.texts(css(".order .name"))
    expect_no_overlaps(tab)
  }
}
