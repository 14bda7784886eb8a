// Whose shadow is plum.
import test_tabs { BrowserTab, css, open_tab, role, wait }
import ./drawing/shade { shadow_path }
import ./helpers/races { original_race, rerouted_race }
import ./helpers/readings { attribute, is_filled, number }
import ./helpers/steps { open_desk, open_window, reroute_out_law }
import ./rules/field { Field }
import ./rules/hills { Hill }
import ./rules/point { at_mm }
import ./rules/season { last_tick }
import ./rules/shadows { cast_by, falling_on }

with test_tabs

fn press_theft(tab: BrowserTab, hill: Hill, theft: Int) {
  tab.click(role(:button, hill.title))
  tab.click(css("li:nth-child({theft}) .theft"))
}

fn step_on(tab: BrowserTab, days: Int) {
  for _ in 0..days { tab.press_in("Date", "right") }
}

// The page is at this field's tick, and all of this thief's shadow is plum, and nothing else is.
fn expect_plum(tab: BrowserTab, field: Field, robbed: Hill, thief: Hill?) {
  expect tab.value("Date") == "{field.tick}"
  caster = field.poses.first_where(it => thief == it.hill) else {
    expect tab.count(css(".plum")) == 0
    return
  }

  expect attribute(tab, ".on-table + .plum", "d") == shadow_path(cast_by(caster, field.tick, 0))
  var surfaces = 1
  for pose in field.poses {
    for level in 0..pose.hill.cards {
      cast = falling_on(pose, [caster], field.tick, pose.card_top(level))
      if cast.is_empty() { continue }
      card = ".hill-{pose.hill.name} > :nth-child({level + 1} of :has(.face))"
      expect attribute(tab, "{card} .plum", "d") == shadow_path(cast, pose.at)
      surfaces += 1
    }
  }

  expect tab.count(css(".plum")) == surfaces
  dial = ".hill-{robbed.name} .dial"
  on_terrace = attribute(tab, ".hill-{robbed.name} .on-terrace + .plum", "d")
  expect is_filled(on_terrace, number(tab, dial, "cx"), number(tab, dial, "cy"))
}

test "pressing a theft turns the thief's shadow plum, on the table and on the sundial" {
  set_time_limit(120s)
  (tab, fields) = (open_desk(), original_race().fields)
  tab.click(role(:button, "Out Law"))
  expect_plum(tab, fields[0], :out_law, none)
  press_theft(tab, :out_law, 1)
  expect_plum(tab, fields[321], :out_law, :sods_law)
}

test "the color passes to the hill that takes over as the thief, on a desk or a phone" {
  set_time_limit(120s)
  (width, height) = each((1440, 860), (390, 800))
  (tab, fields) = (open_window(width, height), original_race().fields)
  press_theft(tab, :tumble_down, 4)
  expect_plum(tab, fields[1101], :tumble_down, :any_howe)
  step_on(tab, 2)
  expect_plum(tab, fields[1141], :tumble_down, :any_howe)
  step_on(tab, 1)
  expect_plum(tab, fields[1161], :tumble_down, :bye_law)
}

test "only the selected hill's thief has a plum shadow, and only until the sun is back" {
  set_time_limit(120s)
  (tab, fields) = (open_desk(), original_race().fields)
  press_theft(tab, :impos_tor, 4)
  expect tab.texts(css(".frozen")).count(it => it == "frozen by Bye Law") == 2
  expect_plum(tab, fields[1292], :impos_tor, :vic_tor)
  step_on(tab, 8)
  expect_plum(tab, fields[1452], :impos_tor, :vic_tor)
  step_on(tab, 1)
  expect_plum(tab, fields[1472], :impos_tor, none)
}

// The theft begins with one stolen tick. The sun is then back until 2065.
test "a theft after a finish is plum, until the survey is closed" {
  set_time_limit(120s)
  (tab, fields) = (open_desk(), original_race().fields)
  press_theft(tab, :know_howe, 3)
  expect_plum(tab, fields[2060], :know_howe, :sun_down)
  tab.type("Date", "2064")
  expect_plum(tab, fields[2064], :know_howe, none)
  tab.type("Date", "2065")
  expect_plum(tab, fields[2065], :know_howe, :sun_down)
  tab.click("Close the survey")
  expect_plum(tab, fields[2065], :know_howe, none)
}

test "the thief is the one in the race on the table, and not the one in pencil" {
  set_time_limit(120s)
  tab = open_desk()
  reroute_out_law(tab)
  press_theft(tab, :out_law, 4)
  expect tab.count(css(".sketch-impos_tor")) == 1
  expect_plum(tab, rerouted_race(:out_law, 1, at_mm(0, -75)).fields[1032], :out_law, :impos_tor)

  // The date stays, and the race that was in pencil is now on the table.
  tab.click("Reset pins")
  expect_plum(tab, original_race().fields[1032], :out_law, :bye_law)
}

test "the color follows the thief while the race plays" {
  set_time_limit(120s)
  (tab, fields) = (open_desk(), original_race().fields)
  tab.set_frame_rate(4)
  press_theft(tab, :tumble_down, 4)
  tab.click("Play")
  var thieves = List<Hill?>()
  for _ in 0..6 {
    wait(250ms)
    field = fields[tab.value("Date").to_int() else panic("the date isn't a number")]
    thief = field.thieves[Int(Hill.tumble_down)]
    expect_plum(tab, field, :tumble_down, thief)
    if not thieves.has(thief) { thieves.push(thief) }
  }

  expect thieves == [Hill.any_howe, Hill.bye_law]
}

// Tick 1321 is in a gap of Know Howe's second theft, when the sun is briefly back.
test "with no theft pressed, the plum goes to the present thief of any hill that's selected" {
  set_time_limit(120s)
  (tab, original) = (open_desk(), original_race())
  expect [1320, 1321, 1322].map(it => original.thief(:know_howe, it))
    == [Hill.sun_down, none, Hill.sun_down]
  var robbed = 0
  for tick in [1101, 1321, last_tick] {
    tab.type("Date", "{tick}")
    for hill in Hill.all {
      tab.click(role(:button, hill.title))
      thief = original.thief(hill, tick)
      expect_plum(tab, original.fields[tick], hill, thief)
      if thief is not none { robbed += 1 }
    }
  }

  expect robbed >= 5
}

test "the general notes describe the thief's shadow by more than its color" {
  tab = open_tab("/")
  expect tab.texts(css(".survey h3 + ul li")).has(
    "The thief’s shadow is plum, and far darker than any other, "
      + "while it’s on the selected hill’s sundial."
  )
}
