// Whether the model, its notes and its controls have room, in windows of every shape.
import test_tabs { BrowserTab, css, open_tab, role }

with test_tabs

// Out Law has enough thefts to fill the row of notes.
fn surveying_out_law() -> BrowserTab {
  tab = open_tab("/")
  tab.click(role(:button, "Out Law"))
  tab.click("Whole table")
  tab
}

test "on a small phone that's held sideways, both views can be chosen" {
  tab = surveying_out_law()
  tab.resize(568, 320)
  expect tab.bounding_box("The hills").x >= 0.0
}

test "on a large phone that's held sideways, the date hides no thief's name" {
  tab = surveying_out_law()
  tab.resize(844, 390)
  date = tab.bounding_box(css(".almanac"))
  expect tab.bounding_boxes(css(".who")).count(name => not name.overlaps(date)) == 7
}
