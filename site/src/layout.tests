// Where the panels go in each size of window, and how far selecting a hill scrolls them.
import test_tabs { BrowserTab, css, role }
import ./helpers/readings { is_in_sight }
import ./helpers/steps { adopt_hill, open_desk, open_window }

with test_tabs

fn where_schemes_are(tab: BrowserTab) -> Text {
  [schemes, ruler, order, survey] = [".schemes", ".timeline", ".order", ".survey"].map(
    it => tab.bounding_box(css(it))
  ) else panic("a panel is missing")
  if schemes.x == ruler.x and schemes.y.is_near(ruler.y + ruler.height, 0.5) {
    "under the ruler"
  } else if schemes.x == order.x and schemes.y < order.y {
    "above the order"
  } else if schemes.x == order.x and schemes.y < survey.y {
    "between the order and the survey"
  } else {
    "elsewhere"
  }
}

// test/large_fonts.mjs has the limits for a larger font.
test "the schemes are under the ruler on a desk, and otherwise among the notes" {
  set_time_limit(120s)
  tab = open_desk()
  adopt_hill(tab, "Out Law")
  for (width, height, expected) in [
    (1260, 700, "under the ruler"),
    (1259, 700, "between the order and the survey"),
    (1260, 699, "between the order and the survey"),
    (860, 560, "between the order and the survey"),
    (859, 560, "above the order"),
    (860, 559, "above the order"),
    (1260, 700, "under the ruler"),
  ] {
    tab.resize(width, height)
    expect (width, height, where_schemes_are(tab)) == (width, height, expected)
  }
}

test "on a desk, a hill that's selected on the model scrolls to its total, and in the list doesn't" {
  set_time_limit(120s)
  tab = open_window(1260, 700)
  adopt_hill(tab, "Out Law")
  tab.click("Close the survey")
  tab.scroll_by(css(".notes"), 0.0, -1000.0)
  top = tab.bounding_box(css(".ward")).y
  expect top.is_near(tab.bounding_box(css(".notes")).y, 1.0)

  tab.click(role(:button, "Vic Tor"))
  expect tab.bounding_box(css(".ward")).y == top and not is_in_sight(tab, ".verdict", 700)
  tab.click("Close the survey")
  tab.scroll_by(css(".notes"), 0.0, -1000.0)
  expect tab.bounding_box(css(".ward")).y == top

  tab.click(css(".tag", text: "Eider Down"))
  expect tab.texts(css(".verdict")) == ["Nobody steals a minute of its daylight."]
  expect tab.bounding_box(css(".ward")).y < top and is_in_sight(tab, ".verdict", 700)
}
