// Measures the names on the model, as the browser has drawn them.
import random
import test_tabs { BrowserTab, css, open_tab, role, wait }
import ./helpers/readings { pin_head }
import ./helpers/steps { adopt_hill, open_desk, reroute_out_law }
import ./rules/hills { Hill }

with test_tabs

fn expect_no_overlaps(tab: BrowserTab) {
  names = tab.bounding_boxes(css(".tag text, .model .pencil, .who"))
  heads = if tab.count(css(".pin")) == 0 { [] } else { tab.bounding_boxes(css(".pin .head")) }
  for i, name in names {
    expect (names[..i] + heads).filter(other => other.overlaps(name)) == []
  }
}

test "with two races to compare, no name overlaps another or a pin's head" {
  set_time_limit(120s)
  tab = open_tab("/")
  reroute_out_law(tab)
  for (width, height) in [(1440, 860), (390, 800)] {
    tab.resize(width, height)
    for date in ["1300", "2220"] {
      tab.type("Date", date)
      for framing in ["The hills", "Whole table"] {
        tab.click(framing)
        expect_no_overlaps(tab)
        expect tab.texts(css(".tag")).any(name => name.ends_with("Out Law"))
        expect tab.count(css(".model .pencil")) > 0 and tab.count(css(".pin .head")) == 4
      }
    }
  }
}

// Every text on the model but the table's engraving.
fn expect_legible(tab: BrowserTab) {
  lettering = css(".model text:not(.engraved, .mere-name)")
  expect tab.bounding_boxes(lettering).filter(box => box.height < 8.0) == []
}

test "on a phone, held either way, the names, notes and pins are large enough to read" {
  set_time_limit(240s)
  tab = open_tab("/")
  reroute_out_law(tab)
  for (width, height) in [(390, 800), (800, 390), (320, 568), (568, 320)] {
    tab.resize(width, height)
    for date in ["1300", "2220"] {
      tab.type("Date", date)
      for framing in ["The hills", "Whole table"] {
        tab.click(framing)
        expect_legible(tab)
        expect_no_overlaps(tab)
        expect_named(tab, :out_law)
        expect tab.texts(css(".pin text")) == ["1", "2", "3", "4"]
      }
    }
  }
}

test "all twelve names are there on 1 September" {
  tab = open_desk()
  for framing in ["The hills", "Whole table"] {
    tab.click(framing)
    expect tab.texts(css(".tag")) == tab.texts(css(".order .name"))
    expect_no_overlaps(tab)
  }
}

// The name is all in sight, and is in line with its own hill or has a leader to it.
fn expect_named(tab: BrowserTab, hill: Hill) {
  index = tab.texts(css(".tag text")).find_where(it => it.ends_with(hill.title))
    else panic("{hill.title} has no name")
  name = tab.bounding_boxes(css(".tag text"))[index]
  (stage, figure) = (tab.bounding_box(css(".stage")), tab.bounding_box(css(".hill-{hill.name}")))
  expect stage.x <= name.x and name.x + name.width <= stage.x + stage.width
  expect stage.y <= name.y and name.y + name.height <= stage.y + stage.height
  if name.x < figure.x + figure.width and figure.x < name.x + name.width { return }

  // A name goes aside by at most three quarters of its room, so its end is near the peak.
  peak = tab.bounding_box(css(":nth-child({index + 1} of .tag) > .name-dot"))
  expect peak.overlaps(figure)
  expect max(name.x - peak.x, peak.x - name.x - name.width) < name.width / 3.0
}

const windows = [(1440, 860), (390, 800), (639, 900), (640, 900), (800, 390)]

test "on any date and in any window, names are apart, and the chosen hills keep theirs" {
  set_time_limit(240s)
  var rng = random.new(each(1, 2, 3))
  ward = Hill.all[rng.below(12)]
  tab = open_tab("/")
  adopt_hill(tab, ward.title)
  tab.press_in("Pin 1", ["up", "down"][rng.below(2)])
  for (width, height) in windows {
    selected = Hill.all[rng.below(12)]
    tab.resize(width, height)
    tab.click(role(:button, selected.title))
    for framing in ["The hills", "Whole table"] {
      tab.click(framing)
      for _ in 0..2 {
        tab.type("Date", "{rng.below(2221)}")
        expect_no_overlaps(tab)
        expect_named(tab, ward)
        expect_named(tab, selected)
      }
    }
  }
}

test "names give way to a pin while it's dragged, even the one on a theft's note" {
  set_time_limit(120s)
  tab = open_desk()
  adopt_hill(tab, "Bye Law")
  tab.click("The hills")
  for (date, pin, target) in [("400", 1, ".tag.selected text"), ("2000", 3, ".who")] {
    tab.type("Date", date)
    name = tab.bounding_boxes(css(target)).last() else panic("there's no such name")
    head = pin_head(pin)
    tab.point_at(css(".studio"), tab.bounding_box(head).x + 9.0, tab.bounding_box(head).y + 9.0)
    tab.pointer_down()
    tab.point_at(css(".studio"), name.x, name.y + 12.0)
    expect tab.bounding_box(head).overlaps(name)
    expect_no_overlaps(tab)
    expect_named(tab, :bye_law)
    tab.press("escape")
    tab.pointer_up()
  }
}

test "the names are the same after a spell of playing, a rewind or a jump" {
  set_time_limit(120s)
  tab = open_tab("/")
  reroute_out_law(tab)
  tab.resize(390, 800)
  tab.set_frame_rate(7)
  tab.type("Date", "1240")
  tab.click("Play")
  wait(1s)
  tab.click("Pause")
  names = css(".tag, .pencil-name")
  (date, texts, boxes) = (tab.value("Date"), tab.texts(names), tab.bounding_boxes(names))
  expect date != "1240" and tab.count(css(".name-leader")) > 0
  for elsewhere in ["2220", "0"] {
    tab.type("Date", elsewhere)
    tab.type("Date", date)
    expect tab.texts(names) == texts and tab.bounding_boxes(names) == boxes
  }
}

test "in a window of any size, all lettering can be read, and no name lies on a note" {
  set_time_limit(240s)
  var rng = random.new(each(1, 2, 3))
  ward = Hill.all[rng.below(12)]
  tab = open_tab("/")
  adopt_hill(tab, ward.title)
  tab.press_in("Pin 1", "down")

  // Most are small, and the rest are on both sides of the size at which the notes get their slips.
  for (width, height) in [
    (320, 568),
    (568, 320),
    (700, 320),
    (320 + rng.below(400), 568 + rng.below(400)),
    (568 + rng.below(400), 320 + rng.below(250)),
    (700 + rng.below(400), 600 + rng.below(700)),
    (1150 + rng.below(200), 560 + rng.below(200)),
    (1400 + rng.below(1200), 320 + rng.below(1000)),
  ] {
    selected = Hill.all[rng.below(12)]
    tab.resize(width, height, pixel_ratio: F64(1 + width % 3))
    tab.click(role(:button, selected.title))
    for framing in ["The hills", "Whole table"] {
      tab.click(framing)
      tab.type("Date", "{rng.below(2221)}")
      expect_legible(tab)
      expect_no_overlaps(tab)
      expect_named(tab, ward)
      expect_named(tab, selected)
      if tab.count(css(".note")) == 0 { continue }
      names = tab.bounding_boxes(css(".tag text, .model .pencil"))
      balloons = tab.bounding_boxes(css(".note .balloon"))
      for i, balloon in balloons {
        expect (balloons[..i] + names).filter(other => other.overlaps(balloon)) == []
      }
    }
  }
}

test "on a desk, lettering isn't enlarged" {
  set_time_limit(120s)
  tab = open_tab("/")
  reroute_out_law(tab)
  tab.resize(1440, 860)
  tab.type("Date", "1300")
  for (framing, ink, pencil) in [("The hills", 11.0, 11.5), ("Whole table", 8.3, 8.7)] {
    tab.click(framing)
    heights = [
      ".tag text", ".pencil-name text", ".who", ".detail", ".balloon text", ".pin text",
    ].map(it => tab.bounding_boxes(css(it))[0].height)
    expect heights.map(it => (10.0 * it).round() / 10.0) == [ink, pencil, 12.6, 11.5, 10.5, 12.6]
  }
}
