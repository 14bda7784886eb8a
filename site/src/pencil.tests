// Whether all that's in pencil comes from the race that the page names.
import test_tabs { BrowserTab, css, open_tab, role }
import ./helpers/readings { attribute, losses, results, row_a, row_b, scheme_rows }
import ./helpers/steps {
  adopt_hill, hold_key, keep_scheme, lay_in_pencil, open_desk, plant_scheme, reroute_out_law,
}
import ./rules/hills { Hill }

with test_tabs

test "moving a pin upsets the order, and leaves the original race in pencil" {
  tab = open_tab("/")
  tab.type("Date", "2220")
  adopt_hill(tab, "Out Law")
  original_order = tab.texts(css(".order .name"))
  original_track = attribute(tab, ".track.ahead", "d")
  original_place = attribute(tab, ".hill-out_law > g:has(.dial)", "transform")
  original_verdict = tab.texts(css(".verdict"))
  pencil = css(".sketch, .pencil-track, .pencil-place")
  expect tab.count(pencil) == 0

  for _ in 0..3 { tab.press_in("Pin 1", "down") }

  new_order = tab.texts(css(".order .name"))
  expect new_order != original_order and attribute(tab, ".track.ahead", "d") != original_track
  expect tab.texts(css(".verdict")) != original_verdict
  expect attribute(tab, ".pencil-out_law", "d") == original_track
  expect attribute(tab, ".sketch-out_law > :nth-child(2)", "transform") == original_place
  for now, name in new_order {
    was = original_order.find(name) else panic("a hill is missing")
    row = "tbody tr:nth-child({now + 1})"
    expect tab.texts(css("{row} .pencil-place")) == ["{was + 1}"]
    arrow = if now < was { "▲{was - now}" } else if now > was { "▼{now - was}" } else { "" }
    expect tab.texts(css("{row} .gain, {row} .loss")).join("") == arrow
  }

  tab.click("Reset pins")
  expect tab.texts(css(".order .name")) == original_order and tab.count(pencil) == 0
}

fn bottom_cards(tab: BrowserTab) -> List<Text> {
  Hill.all.map(hill => attribute(tab, ".hill-{hill.name} > g:has(.dial)", "transform"))
}

test "partway through, the sketches and the pencil places are the original race's on that date" {
  set_time_limit(120s)
  date = each("900", "1790")
  tab = open_tab("/")
  tab.type("Date", date)
  (original_order, original_cards) = (tab.texts(css(".order .name")), bottom_cards(tab))
  tab.type("Date", "0")
  adopt_hill(tab, "Out Law")
  for _ in 0..3 { tab.press_in("Pin 1", "down") }

  // No hill has left its original place yet.
  expect tab.count(css(".sketch")) == 0 and tab.count(css(".pencil-track")) == 12

  tab.type("Date", date)
  sketched = Hill.all.filter(hill => tab.count(css(".sketch-{hill.name}")) == 1)
  expect sketched.size >= 3
  for hill in sketched {
    sketch = attribute(tab, ".sketch-{hill.name} > :nth-child(2)", "transform")
    expect sketch == original_cards[Int(hill)]
  }

  new_order = tab.texts(css(".order .name"))
  expect new_order != original_order
  expect tab.texts(css(".pencil-place"))
    == new_order.filter_map(name => original_order.find(name)).map(was => "{was + 1}")
}

const any_pencil =
  ".sketch, .pencil-name, .pencil-track, .pencil-place, .was, .parting, .losses, .pencil-daylight"

fn in_pencil(tab: BrowserTab) -> Text { tab.value("In pencil") }

// A hill's place on this date, and then its place in pencil if there is one.
fn places(tab: BrowserTab, title: Str) -> List<Text> {
  row = tab.texts(css(".order .name")).find(title) else panic("{title} isn't listed")
  tab.texts(css(".order tr:nth-child({row + 1}) :is(td.place, .pencil-place)"))
}

fn with_a_in_pencil() -> BrowserTab {
  tab = open_desk()
  reroute_out_law(tab)
  keep_scheme(tab)
  lay_in_pencil(tab, "Scheme A, Out Law")
  tab
}

test "a scheme in pencil leaves none over itself, and is what another is compared with" {
  set_time_limit(300s)
  tab = open_desk()
  reroute_out_law(tab)
  keep_scheme(tab)
  tab.click("Reset pins")
  hold_key(tab, 1, "left")
  keep_scheme(tab)
  tab.click("Open scheme A")
  tab.type("Date", "2220")
  shade = attribute(tab, ".shaded", "d")
  expect tab.count(css(any_pencil)) > 0 and tab.is_visible("Was")
  lay_in_pencil(tab, "Scheme A, Out Law")
  expect tab.count(css(any_pencil)) == 0 and not tab.is_visible("Was")

  tab.click("Open scheme B")
  expect results(tab) == ["7th, finished 18 Dec", "was 6th, finished 6 Dec"]
  expect in_pencil(tab) == "a" and places(tab, "Eider Down") == ["1", "3"]
  tab.click(css(".parting"))
  expect tab.value("Date") == "50"
  expect attribute(tab, ".pencil-shaded", "d") == shade and attribute(tab, ".shaded", "d") != shade
  (ink, pencil) =
    (tab.bounding_box(css(".daylight:has(.shaded)")), tab.bounding_box(css(".pencil-daylight")))
  expect pencil.y >= ink.y + ink.height and pencil.x == ink.x and pencil.width == ink.width
  expect tab.is_visible("Days lost before its finish, against scheme A")
  expect losses(tab) == [
    "Bye Law 9.15 0.00 +9.15", "Vic Tor 9.90 2.20 +7.70", "Impos Tor 0.00 5.05 −5.05",
    "Sod’s Law 3.70 4.50 −0.80", "In all 22.75 11.75 +11.00",
  ]
  tab.reload()
  expect in_pencil(tab) == "original" and results(tab)[1] == "was 10th, 95 mm short"
}

test "another hill's scheme stays in pencil with no hill adopted, until it's removed" {
  set_time_limit(300s)
  tab = with_a_in_pencil()
  adopt_hill(tab, "Vic Tor")
  hold_key(tab, 1, "up")
  expect results(tab) == ["2nd, finished 22 Nov", "was 2nd, finished 21 Nov"]
  expect losses(tab) == ["In all 0.00 0.00 0.00"]
  tab.click("Give it up")
  tab.type("Date", "2220")
  expect places(tab, "Out Law") == ["10", "6"] and tab.count(css(".pencil-track")) == 12

  tab.click("Undo")
  tab.click("Remove scheme A")
  expect in_pencil(tab) == "original" and results(tab)[1] == "was 4th, finished 1 Dec"
  tab.click("The races part on 18 Sep, at Out Law")
  expect tab.value("Date") == "358"
  tab.click("Put back")
  expect scheme_rows(tab) == [row_a] and in_pencil(tab) == "original"
  expect results(tab)[1] == "was 4th, finished 1 Dec"
}

test "all that's in pencil is what was in ink when that scheme was on the table" {
  set_time_limit(300s)
  tab = with_a_in_pencil()
  tab.type("Date", "1500")
  (order, cards) = (tab.texts(css(".order .name")), bottom_cards(tab))
  var tracks = List<Text>(), shades = List<Text>()
  for hill in Hill.all {
    tab.click(role(:button, hill.title))
    tracks.push(attribute(tab, ".track.ahead", "d"))
    shades.push(attribute(tab, ".shaded", "d"))
  }

  for button in ["Reset pins", "Give it up"] {
    tab.click(button)
    expect Hill.all.map(hill => attribute(tab, ".pencil-{hill.name}", "d")) == tracks
    sketched = Hill.all.filter(hill => tab.count(css(".sketch-{hill.name}")) == 1)
    names = tab.texts(css(".pencil-name"))
    expect not names.is_empty() and names.all(name => sketched.any(hill => hill.title == name))
    for hill in sketched {
      expect attribute(tab, ".sketch-{hill.name} > :nth-child(2)", "transform") == cards[Int(hill)]
    }

    expect tab.texts(css(".pencil-place"))
      == tab.texts(css(".order .name")).filter_map(name => order.find(name)).map(was => "{was + 1}")
  }

  for hill in Hill.all {
    tab.click(role(:button, hill.title))
    expect attribute(tab, ".pencil-shaded", "d") == shades[Int(hill)]
  }
}

test "two tabs share the list but not the pencil, which goes when its scheme is removed in either" {
  set_time_limit(300s)
  (first, second) = (open_desk(), open_desk())
  reroute_out_law(first)
  keep_scheme(first)
  second.click("Reset pins")
  hold_key(second, 1, "left")
  keep_scheme(second)
  expect scheme_rows(first) == [row_a, row_b] and scheme_rows(second) == [row_a, row_b]
  lay_in_pencil(first, "Scheme A, Out Law")
  expect in_pencil(first) == "a" and results(first)[1] == "was 6th, finished 6 Dec"
  expect in_pencil(second) == "original" and results(second)[1] == "was 10th, 95 mm short"
  second.click("Remove scheme A")
  expect scheme_rows(first) == [row_b] and in_pencil(first) == "original"
  expect results(first)[1] == "was 10th, 95 mm short"
}

test "the pencil doesn't pass to another scheme that takes the same letter" {
  set_time_limit(300s)
  tab = with_a_in_pencil()
  plant_scheme(tab, :b)
  expect in_pencil(tab) == "a"
  plant_scheme(tab, :a)
  expect in_pencil(tab) == "original" and results(tab)[1] == "was 10th, 95 mm short"
}
