// The selected hill's thefts, in the survey and in the notes on the model.
import test_tabs { BrowserTab, css, open_tab, role, wait }
import ./helpers/races { original_race, rerouted_race }
import ./helpers/readings { attribute, number, numbers }
import ./helpers/steps { adopt_hill, open_desk, open_window }
import ./rules/point { at_mm }
import ./rules/terrain { finish_line }

with test_tabs

test "the survey lists who stole a hill's daylight, and goes to the date of each theft" {
  tab = open_tab("/")
  tab.click(role(:button, "Out Law"))
  expect tab.texts(css(".verdict"))
    == ["It loses 29.85 days of sun. The worst thief is its own cousin Bye Law, with 14.65 days."]
  tab.click(role(:button, "Some Howe"))
  expect tab.texts(css(".verdict"))
    == ["It loses 10.80 days of sun. The worst thief is Bye Law, with 6.00 days."]
  expect tab.texts(css(".thief"))
    == ["Know Howe", "Any Howe", "Bye Law", "Sod’s Law", "Bye Law", "Bye Law"]
  expect tab.texts(css(".when"))
    == ["1–4 Nov", "30 Nov", "3–7 Dec", "15–17 Dec", "16 Dec", "19–20 Dec"]
  expect tab.texts(css(".lost"))
    == ["2.55 days", "0.65 days", "4.05 days", "1.60 days", "0.40 days", "1.55 days"]
  tab.click(css("li:nth-child(1) .theft"))
  expect tab.texts(css(".date")) == ["1 November"]
  expect tab.texts(css("tr:has([aria-pressed=true]) .doing")) == ["frozen by Know Howe"]
}

test "each hill's total and its strip of daylight agree with a plain count of the race" {
  original = original_race()
  tab = open_tab("/")
  for hill in Hill.all {
    robbed = original.fields[..2220].filter(field => field.thieves[Int(hill)] is not none)
    shaded = robbed.map(field => F64(field.tick))
    tab.click(role(:button, hill.title))
    expect number(tab, ".sunlit", "width") == 2220.0
    bars = attribute(tab, ".shaded", "d")
    expect bars.split('Z').list().filter_map(bar => numbers(bar).first()) == shaded
    total = numbers(tab.texts(css(".verdict"))[0]).first() else 0.0
    expect total == F64(shaded.size) / 20.0

    late = robbed.count(field => field.poses[Int(hill)].at.south >= finish_line)
    (_, rest) = tab.texts(css(".verdict"))[0].cut_text(", including ")
    expect (rest.map(it => numbers(it)[0]) else 0.0) == F64(late) / 20.0
  }
}

test "a hill that's never shaded has an empty survey, which can be closed" {
  tab = open_tab("/")
  tab.click(role(:button, "Eider Down"))
  expect tab.is_visible("Nobody steals a minute of its daylight.")
  expect tab.count(css(".theft")) == 0
  tab.click("Close the survey")
  expect tab.count(css(".verdict")) == 0
}

test "a hill that's frozen after it has finished has that theft in its survey" {
  tab = open_tab("/")
  tab.click(role(:button, "Know Howe"))
  tab.type("Date", "2210")
  expect tab.texts(css("tr:has([aria-pressed=true]) .doing")) == ["finished 6 Dec"]
  expect tab.count(css(".hill-know_howe.stalled")) == 1
  expect tab.texts(css(".theft.now span")) == ["3", "Sun Down", "13–20 Dec", "7.80 days"]
  expect tab.has_text(css(".verdict"), "of sun, including 7.80 days after its finish.")
}

test "the notes on the model say the same, and each points at where the hill was standing" {
  tab = open_tab("/")
  tab.click("Whole table")
  tab.click(role(:button, "Some Howe"))
  expect tab.texts(css(".who")) == tab.texts(css(".thief"))
  expect tab.texts(css(".detail"))[2] == "3–7 Dec · 4.05 days"

  tab.click(css("li:nth-child(6) .theft"))
  expect tab.texts(css(".note.now .detail")) == ["19–20 Dec · 1.55 days"]
  scene = numbers(attribute(tab, ".note.now .scene", "transform"))
  bottom_card = numbers(attribute(tab, ".hill-some_howe > g:has(.dial)", "transform"))
  expect scene[0].is_near(bottom_card[4], 0.1)
}

test "in a rerouted race, the survey and its notes tell of that race's thefts" {
  set_time_limit(120s)
  rerouted = rerouted_race(:out_law, 1, at_mm(0, -25))
  tab = open_tab("/")
  adopt_hill(tab, "Out Law")
  tab.press_in("Pin 1", "down")

  // Out Law never finishes, so every tick but the last counts.
  shaded = rerouted.fields[..2220].filter(field => field.thieves[Int(Hill.out_law)] is not none)
  bars = attribute(tab, ".shaded", "d").split('Z').list().filter_map(bar => numbers(bar).first())
  expect bars == shaded.map(field => F64(field.tick))
  expect numbers(tab.texts(css(".verdict"))[0])[0] == F64(shaded.size) / 20.0

  thieves = tab.texts(css(".thief"))
  expect thieves.size == 6 and tab.texts(css(".who")) == thieves
  for i, thief in thieves {
    tab.click(css("li:nth-child({i + 1}) .theft"))
    expect tab.texts(css("tr:has([aria-pressed=true]) .doing")) == ["frozen by {thief}"]
    expect tab.texts(css(".note.now .balloon")) == ["{i + 1}"]
    scene = numbers(attribute(tab, ".note.now .scene", "transform"))
    bottom_card = numbers(attribute(tab, ".hill-out_law > g:has(.dial)", "transform"))
    expect scene[0].is_near(bottom_card[4], 0.1)
  }
}

test "a finisher's rows come to its total, with the days that it lost after its finish" {
  tab = open_tab("/")
  tab.click(role(:button, "Know Howe"))
  expect tab.texts(css(".verdict"))[0]
    == "It loses 17.45 days of sun, including 7.80 days after its finish. "
      + "The worst thief is Sun Down, with 11.65 days."
  expect tab.texts(css(".lost")) == ["5.80 days", "3.85 days", "7.80 days"]
}

test "a note whose dates span two months fits its slip" {
  tab = open_desk()
  tab.click("Whole table")
  tab.click(role(:button, "Out Law"))
  index = tab.texts(css(".detail")).find("29 Nov–3 Dec · 2.55 days") else panic("it has no note")
  slip = tab.bounding_boxes(css(".slip rect"))[index]
  detail = tab.bounding_boxes(css(".detail"))[index]
  expect slip.x <= detail.x and detail.x + detail.width <= slip.x + slip.width
}

// Each length of time in the text, in hundredths of a day. It has to have just two decimals.
fn lengths_in(text: Str) -> List<Int> {
  words = text.split(' ').list()
  var lengths = List<Int>()
  for i in 1..words.size {
    if not words[i].starts_with("days") { continue }
    (whole, decimals) = words[i - 1].cut('.')
    expect decimals?.size == 2
    lengths.push("{whole}{decimals else ""}".to_int() else panic("that isn't a number"))
  }

  lengths
}

test "in any race, a survey's rows add up as they're printed, and each note fits its slip" {
  set_time_limit(240s)
  tab = open_desk()
  adopt_hill(tab, each("Out Law", "Vic Tor", "Any Howe"))
  for _ in 0..each(0, 2) { tab.press_in("Pin 1", "down") }

  for hill in Hill.all {
    tab.click(role(:button, hill.title))
    if tab.count(css(".theft")) == 0 { continue }
    (verdict, thieves) = (tab.texts(css(".verdict"))[0], tab.texts(css(".thief")))
    (totals, rows) = (lengths_in(verdict), tab.texts(css(".lost")).flat_map(lengths_in))
    expect rows.size == thieves.size and totals.first() == rows.sum()

    var by_worst = 0
    for i, thief in thieves {
      if verdict.contains("{thief}, with") { by_worst += rows[i] }
    }

    expect totals.last() == by_worst
    expect not tab.overflows_horizontally(css(".theft"))

    (slips, boxes) = (tab.bounding_boxes(css(".slip rect")), tab.bounding_boxes(css(".detail")))
    balloons = tab.texts(css(".note .balloon"))
    for i, detail in tab.texts(css(".detail")) {
      row = balloons[i].to_int() else panic("a note has no number")
      expect lengths_in(detail) == [rows[row - 1]]
      expect slips[i].x <= boxes[i].x and boxes[i].x + boxes[i].width <= slips[i].x + slips[i].width
    }
  }
}

test "a theft's number on the model is in a square, and only a pin's is in a circle" {
  (width, height) = each((390, 800), (1440, 860))
  tab = open_window(width, height)
  adopt_hill(tab, "Out Law")
  expect tab.count(css(".note")) == 7 and tab.count(css(".balloon > rect:not([rx])")) == 7
  expect tab.count(css(".balloon circle")) == 0 and tab.count(css(".pin circle.head")) == 4
  expect tab.bounding_boxes(css(".balloon > rect")).all(square => square.x >= 0.0)
}

// The numbers of the thefts that are highlighted in the survey, and of those on the model.
fn lit_at(tab: BrowserTab, tick: Int) -> (List<Text>, List<Text>) {
  tab.type("Date", "{tick}")
  (tab.texts(css(".theft.now .balloon")), tab.texts(css(".note.now .balloon")))
}

test "where two thefts' dates overlap, only the one that's happening is highlighted" {
  tab = open_desk()
  tab.click(role(:button, "Tumble Down"))
  for (tick, theft) in [(1100, "3"), (1101, "4"), (1141, "4"), (1161, "3")] {
    expect lit_at(tab, tick) == ([theft], [theft])
  }
}

test "no theft is highlighted while the sun is on the sundial, or at the solstice" {
  tab = open_desk()
  tab.click(role(:button, "Know Howe"))
  tab.click(css("li:nth-child(3) .theft"))
  expect tab.value("Date") == "2060" and tab.texts(css(".theft.now .balloon")) == ["3"]
  expect lit_at(tab, 2062) == ([], [])
  for tick in [2065, 2219] { expect lit_at(tab, tick) == (["3"], ["3"]) }
  expect lit_at(tab, 2220) == ([], []) and tab.count(css(".on-table + .plum")) == 1
}

test "pressing a theft stops a race that's playing, at the theft's first tick" {
  tab = open_desk()
  tab.set_frame_rate(10)
  tab.click(role(:button, "Out Law"))
  tab.click("Play")
  wait(500ms)
  expect tab.is_visible("Pause") and tab.value("Date") != "0"
  tab.click(css("li:nth-child(1) .theft"))
  wait(1s)
  expect tab.value("Date") == "321" and tab.texts(css(".date")) == ["17 September"]
  expect tab.is_visible("Play")
}
