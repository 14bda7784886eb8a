// Reads the whole page once, and then reaches the same date and pins in other ways.
import test_tabs { BrowserTab, css, role, wait }
import ./helpers/steps { adopt_hill, open_window }

with test_tabs

// A page test has to ask for an attribute by name. test/sameness.mjs compares them all.
const attributes: List<Text> = [
  "class", "style", "d", "transform", "clip-path", "viewBox", "x", "y", "cx", "cy", "r", "width",
  "height", "stroke-width", "textLength", "disabled", "aria-pressed", "aria-valuetext",
]

// Each element is kept as a selector, which has its place in the page and all of its attributes.
// Reading those is slow, but a few questions can then check them all.
data Look { text: Text, counts: List<Int>, elements: List<Text> }

// Whether Redo is disabled is left out, since it's meant to depend on how the pins were reached.
fn look_of(tab: BrowserTab) -> Look {
  var elements = elements_in(tab, "main", attributes)
  for edit element in elements {
    if element.contains("redo") { element = element.replace("[disabled='']", "") }
  }

  Look { text: text_of(tab), counts: counts(tab), elements }
}

fn text_of(tab: BrowserTab) -> Text { tab.screen().replace("[Redo, disabled]", "[Redo]") }

fn counts(tab: BrowserTab) -> List<Int> {
  [tab.count(css("main *"))] + attributes.map(name => tab.count(css("main [{name}]:not(.redo)")))
}

fn elements_in(tab: BrowserTab, parent: Str, names: [Text]) -> List<Text> {
  count = tab.count(css("{parent} > *"))
  if count == 0 { return [] }

  in_use = names.filter(name => tab.count(css("{parent} [{name}]")) > 0)
  var elements = List<Text>()
  for number in 1..=count {
    child = "{parent} > :nth-child({number})"
    values = in_use.filter_map(name => tab.attribute(css(child), name).map(it => "[{name}='{it}']"))
    elements.push(child + values.join(""))
    elements.append(elements_in(tab, child, in_use))
  }

  elements
}

fn expect_look(tab: BrowserTab, look: Look) {
  expect text_of(tab) == look.text
  expect counts(tab) == look.counts
  for batch in look.elements.chunks(100) {
    is_whole = tab.count(css(batch.join(", "))) == batch.size
    changed: List<Text> = if is_whole { [] } else { batch.filter(it => tab.count(css(it)) != 1) }
    expect changed == []
  }
}

fn expect_it_by_any_way_through_the_dates(tab: BrowserTab, look: Look, date: Int) {
  for elsewhere in [0, 2220, date - 1, date + 1] {
    // 1 September has no sketches and no frost, so those are first drawn on the other date.
    tab.type("Date", "0")
    tab.type("Date", "{elsewhere}")
    expect tab.count(css(look.elements.join(", "))) < look.elements.size
    tab.type("Date", "{date}")
    expect_look(tab, look)
  }

  tab.type("Date", "{date + 60}")
  for _ in 0..3 { tab.press_in("Date", "left") }
  expect_look(tab, look)

  tab.type("Date", "0")
  tab.click(css("li:last-child .theft"))
  expect_look(tab, look)

  tab.set_frame_rate(100)
  tab.type("Date", "{date - 25}")
  tab.click("Play")
  for _ in 0..100 {
    if tab.value("Date") != "{date}" { wait(10ms) }
  }

  tab.click("Pause")
  expect_look(tab, look)
  wait(1m)
  expect_look(tab, look)
}

fn expect_it_by_any_way_to_the_pins(tab: BrowserTab, look: Look, date: Int, framing: Str) {
  for change in ["Reset pins", "Give it up"] {
    tab.click(change)
    expect tab.count(css(".sketch")) == 0
    tab.press("ctrl+z")

    // The keyboard turns on "Whole table" to show a pin.
    tab.click(framing)
    expect_look(tab, look)
  }

  tab.press_in("Pin 3", "up")
  tab.click("Undo")
  tab.click(framing)
  expect_look(tab, look)

  tab.focus("Pin 3")
  tab.key_down("up")
  tab.press("escape")
  tab.key_up("up")
  tab.click(framing)
  expect_look(tab, look)

  // This time the date comes first, then another hill's pins, and then these in the other order.
  tab.click("Give it up")
  tab.reload()
  tab.type("Date", "{date}")
  adopt_hill(tab, "Vic Tor")
  tab.press_in("Pin 1", "left")
  adopt_hill(tab, "Out Law")
  for key in ["right", "right", "left"] { tab.press_in("Pin 4", key) }
  tab.press_in("Pin 1", "down")
  tab.click(framing)
  expect_look(tab, look)
}

test "the whole page looks the same, however its date and its pins were reached" {
  set_time_limit(400s)
  (framing, width, height) = each(("The hills", 1440, 860), ("Whole table", 390, 800))
  tab = open_window(width, height)
  adopt_hill(tab, "Out Law")
  tab.press_in("Pin 1", "down")
  tab.press_in("Pin 4", "right")
  tab.click(framing)
  tab.click(css("li:last-child .theft"))
  date = tab.value("Date").to_int() else panic("the date isn't a number")
  look = look_of(tab)

  // Every element has been read, and they include some of everything.
  expect look.elements.size == look.counts[0]
  for part in [
    ".sketch", ".pencil-track", ".note.now", ".icicles", ".rosette", ".was", ".gain", ".plum",
  ] {
    expect tab.count(css(part)) > 0
  }

  expect_it_by_any_way_through_the_dates(tab, look, date)
  expect_it_by_any_way_to_the_pins(tab, look, date, framing)

  // Nor does it matter what was selected before, or when, or how it was shown.
  tab.type("Date", "1000")
  tab.click(role(:button, "Bye Law"))
  tab.click("Close the survey")
  tab.resize(if width < 640 { 1440 } else { 390 }, 700)
  for other in ["The hills", "Whole table", framing] { tab.click(other) }
  tab.resize(width, height)
  tab.click(role(:button, "Out Law"))
  tab.type("Date", "{date}")
  expect_look(tab, look)
}
