// The list of who is where.
import test_tabs { css, open_tab, role }
import ./helpers/readings { is_in_sight }
import ./helpers/steps { adopt_hill, open_desk, open_window }

with test_tabs

test "at the solstice, the table has the finishing order and how each hill did" {
  tab = open_tab("/")
  expect tab.is_visible("Running order")
  tab.type("Date", "2220")
  expect tab.is_visible("Finishing order")
  expect tab.texts(css("td.place")) == List.filled_by(12, i => "{i + 1}")
  expect tab.texts(css(".order .name")) == [
    "Eider Down", "Sun Down", "Specta Tor", "Vic Tor", "Know Howe", "Impos Tor", "Sod’s Law",
    "Any Howe", "Bye Law", "Out Law", "Some Howe", "Tumble Down",
  ]
  expect tab.texts(css(".doing")) == [
    "finished 27 Nov", "finished 28 Nov", "finished 29 Nov", "finished 1 Dec", "finished 6 Dec",
    "finished 6 Dec", "finished 9 Dec", "finished 10 Dec", "finished 20 Dec", "95 mm short",
    "298 mm short", "471 mm short",
  ]
}

test "the table calls a hill frozen when the model shows it stalled" {
  tab = open_tab("/")
  tab.type("Date", "900")
  frozen = tab.texts(css("tr:has(.frozen) .name"))
  expect not frozen.is_empty()
  for hill in Hill.all {
    expect frozen.has(hill.title) == (tab.count(css(".hill-{hill.name}.stalled")) == 1)
  }
}

test "a hill is selected from the model or from the table" {
  tab = open_tab("/")
  tab.click(css(".hill-vic_tor"))
  expect tab.texts(css(".name[aria-pressed=true]")) == ["Vic Tor"]
  tab.click(role(:button, "Out Law"))
  expect tab.texts(css(".tag.selected")) == ["Out Law"]
}

test "a hill wears its place once it has finished" {
  tab = open_tab("/")
  tab.type("Date", "1800")
  expect tab.texts(css(".tag:has(.rosette)"))
    == ["1st Eider Down", "2nd Sun Down", "3rd Specta Tor"]
}

test "a blocker's whole name can be read beside the pencil places, and isn't colored as a theft" {
  set_time_limit(120s)
  tab = open_tab("/")
  adopt_hill(tab, "Out Law")
  tab.press_in("Pin 1", "down")
  tab.type("Date", "990")
  expect tab.texts(css(".doing:not(.frozen)")).has("blocked by Tumble Down")
  for (width, height) in [(1440, 860), (390, 800)] {
    tab.resize(width, height)
    expect not tab.overflows_horizontally(css("td", text: "blocked by Tumble Down"))
  }
}

test "a thief's whole name can be read beside the pencil places, on a small phone" {
  set_time_limit(120s)
  tab = open_window(360, 740)
  adopt_hill(tab, "Out Law")
  tab.press_in("Pin 1", "down")
  tab.type("Date", "1400")
  expect not tab.overflows_horizontally(css("td", text: "frozen by Know Howe"))
}

test "no cell of the list is cut off, on any date or in any window" {
  set_time_limit(120s)
  tab = open_tab("/")
  adopt_hill(tab, "Out Law")
  tab.press_in("Pin 1", "down")
  for i, (width, height) in [(320, 640), (360, 740), (390, 800), (800, 390), (1440, 860)] {
    tab.resize(width, height)
    for tick in 300 + 80 * i..=2220 by 400 {
      tab.type("Date", "{tick}")
      expect not tab.overflows_horizontally(css(".order td"))
    }
  }
}

test "on a phone, selecting a hill in the list brings its survey into view" {
  set_time_limit(120s)
  tab = open_tab("/")
  for (width, height) in [(390, 800), (320, 568), (800, 390), (568, 320)] {
    tab.resize(width, height)
    tab.click(role(:button, "Out Law"))
    expect is_in_sight(tab, ".verdict, .survey h2", height)
    tab.press_in(role(:button, "Eider Down"), "enter")
    expect is_in_sight(tab, ".verdict, .survey h2", height)
  }
}

test "on a desk, selecting a hill leaves the list where it is" {
  tab = open_desk()
  list = tab.bounding_box(css(".order"))
  tab.click(role(:button, "Out Law"))
  expect tab.bounding_box(css(".order")) == list
}
