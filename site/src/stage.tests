// Whether the model, its notes and its controls have room, in windows of every shape.
import test_tabs { BrowserTab, css, open_tab, role, wait }
import ./helpers/steps { open_desk }

with test_tabs

// Out Law has enough thefts to fill the row of notes.
fn surveying_out_law() -> BrowserTab {
  tab = open_tab("/")
  tab.click(role(:button, "Out Law"))
  tab.click("Whole table")
  tab
}

test "on a small phone that's held sideways, both views can be chosen" {
  tab = surveying_out_law()
  tab.resize(568, 320)
  expect tab.bounding_box("The hills").x >= 0.0
}

test "the date hides no note, whether that's a slip or, on a sideways phone, just a number" {
  (width, height, slips) = each((844, 390, 0), (859, 1200, 7))
  tab = surveying_out_law()
  tab.resize(width, height)
  date = tab.bounding_box(css(".almanac"))
  notes = tab.bounding_boxes(css(".who, .note .balloon"))
  expect tab.count(css(".who")) == slips and notes.count(it => not it.overlaps(date)) == 7 + slips
}

test "in any window, the model and the ruler have room, and no control hides a note" {
  set_time_limit(120s)
  tab = surveying_out_law()
  for width in [320, 390, 568, 667, 699, 700, 768, 859, 860, 999, 1000, 1920] {
    for height in [256, 390, 559, 560, 1024] {
      tab.resize(width, height)
      stage = tab.bounding_box(css(".stage"))
      expect stage.width >= 300.0 and stage.height >= 150.0
      expect tab.bounding_box("Date").width >= 180.0
      expect not tab.overflows_horizontally(css("html"))

      notes = tab.bounding_boxes(css(".slip, .note .balloon"))
      expect notes.size >= 7
      for control in tab.bounding_boxes(css(".almanac, .stage button")) {
        expect stage.x <= control.x and control.x + control.width <= stage.x + stage.width
        expect (width, height, notes.count(note => note.overlaps(control))) == (width, height, 0)
      }
    }
  }
}

test "where the whole page scrolls, a button that has something to show brings back the model" {
  set_time_limit(120s)
  tab = surveying_out_law()
  tab.resize(667, 375)
  for button in [css("li:last-child .theft"), "Adopt", "Watch it run"] {
    tab.click(role(:button, "Out Law"))
    expect tab.bounding_box(css(".stage")).y < -100.0
    tab.click(button)
    expect -1.0 < tab.bounding_box(css(".stage")).y < 100.0
  }
}

test "choosing the other view undoes the zoom, and choosing the same one leaves it" {
  tab = open_desk()
  for (button, zoom) in [
    ("Zoom in", 2.0), ("The hills", 2.0), ("Whole table", 1.0), ("Zoom in", 2.0),
    ("Whole table", 2.0),
  ] {
    tab.click(button)
    wait(1s)
    expect tab.bounding_box(css(".model")).width == zoom * tab.bounding_box(css(".stage")).width
  }
}
