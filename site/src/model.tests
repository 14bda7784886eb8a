// Whether the shadows that are drawn are the ones that stop the hills.
import test_tabs { BrowserTab, css, open_tab, wait }
import ./helpers/races { original_race, rerouted_race }
import ./helpers/readings { attribute, is_filled, number, numbers }
import ./helpers/steps { adopt_hill }
import ./rules/body { Pose }
import ./rules/hills { Hill }
import ./rules/point { Point, at_mm }
import ./rules/race { Race }
import ./rules/season { last_tick }

with test_tabs

// Where the hill's body, its first leg and its last house are drawn.
fn stance(tab: BrowserTab, hill: Hill) -> List<Text> {
  [
    attribute(tab, ".hill-{hill.name} .crank", "transform"),
    attribute(tab, ".hill-{hill.name} > :first-child", "d"),
    attribute(tab, ".hill-{hill.name} > :last-child", "d"),
  ]
}

fn is_drawn_in_shadow(tab: BrowserTab, hill: Hill) -> Bool {
  dial = ".hill-{hill.name} .dial"
  shadow = attribute(tab, ".hill-{hill.name} .on-terrace", "d")
  is_filled(shadow, number(tab, dial, "cx"), number(tab, dial, "cy"))
}

test "a hill stands just when a shadow is drawn on its sundial, or the list calls it blocked" {
  set_time_limit(120s)
  tab = open_tab("/")
  var shaded = 0, blocked = 0
  for tick in 250..1500 by 125 {
    tab.type("Date", "{tick}")
    before = Hill.all.map(hill => (hill, stance(tab, hill), is_drawn_in_shadow(tab, hill)))
    for (hill, _, is_shaded) in before {
      expect is_shaded == (tab.count(css(".hill-{hill.name}.stalled")) == 1)
    }

    (names, doings) = (tab.texts(css(".order .name")), tab.texts(css(".doing")))
    tab.type("Date", "{tick + 1}")
    for (hill, old_stance, is_shaded) in before {
      has_moved = stance(tab, hill) != old_stance
      doing = doings[names.find(hill.title) else panic("a hill is missing")]
      is_blocked = doing.starts_with("blocked by ")
      expect is_shaded == doing.starts_with("frozen by ")
      expect has_moved == not (is_shaded or is_blocked)
      if is_shaded { shaded += 1 }
      if is_blocked { blocked += 1 }
    }
  }

  // Now and then, a sunlit hill is boxed in by its neighbors.
  expect shaded >= 5 and 1 <= blocked <= (120 - shaded) / 10
}

// The ticks on either side of a shadow's edge crossing a sundial, from now and then in the
// autumn, and most often in December.
fn close_calls(run: Race) -> List<Int> {
  var ticks = List<Int>()
  for from in [300, 900, 1520, 1820, 1920, 2020, 2120] {
    for tick in from..from + 98 {
      if Hill.all.any(it => (run.thief(it, tick) is none) != (run.thief(it, tick + 1) is none)) {
        ticks.extend([tick, tick + 1])
        break
      }
    }
  }

  ticks
}

// How far across the picture a hill stands. A blocked hill may crank its stilts, which leaves this
// as it is.
fn picture_x(tab: BrowserTab, hill: Hill) -> F64 {
  numbers(attribute(tab, ".hill-{hill.name} > g:has(.dial)", "transform"))[4]
}

// The terrace is drawn above the hill's place on the table, and its shadow is cut to its own face.
fn expect_terrace_at(tab: BrowserTab, pose: Pose) {
  terrace = ".hill-{pose.hill.name} > g:has(.dial)"
  [ax, ay, bx, by, x, y] = numbers(attribute(tab, terrace, "transform")) else panic("no matrix")
  (south, east) = (F64(pose.at.south), F64(pose.at.east))
  rise = F64(pose.card_top(0)) / 100.0 * 37.0.to_radians().cos()
  expect x.is_near(ax * south + bx * east, 0.01) and y.is_near(ay * south + by * east - rise, 0.01)

  dial = (number(tab, "{terrace} .gnomon", "cx"), number(tab, "{terrace} .gnomon", "cy"))
  expect (south + dial.0, east + dial.1) == (F64(pose.dial().south), F64(pose.dial().east))
  clip = attribute(tab, "{terrace} .shade", "clip-path").replace("url(", "").replace(")", "")
  expect attribute(tab, "{clip} path", "d") == attribute(tab, "{terrace} .face", "d")
}

test "with the pins moved or not, the drawn shadows stop the hills right up to the solstice" {
  set_time_limit(240s)
  (ward, pin, key, step) = each<(Hill, Int, Text?, Point)>(
    (Hill.out_law, 1, "down", at_mm(0, -25)),
    (Hill.vic_tor, 2, "left", at_mm(-25, 0)),
    (Hill.eider_down, 1, none, at_mm(0, 0)),
  )
  run = rerouted_race(ward, pin, step)

  tab = open_tab("/")
  adopt_hill(tab, ward.title)

  // The date stays put while the pin moves, so a shadow left over from the last race would show.
  tab.type("Date", "{last_tick - 1}")
  if key is some(arrow) { tab.press_in("Pin {pin}", arrow) }

  var shaded_in_december = 0
  for tick in [last_tick - 1] + close_calls(run) {
    tab.type("Date", "{tick}")
    before =
      Hill.all.map(hill => (stance(tab, hill), is_drawn_in_shadow(tab, hill), picture_x(tab, hill)))
    on_table = attribute(tab, ".on-table", "d")
    (names, doings) = (tab.texts(css(".order .name")), tab.texts(css(".doing")))
    for i, pose in run.fields[tick].poses {
      (is_shaded, thief) = (before[i].1, run.thief(pose.hill, tick))
      if is_shaded or tick == last_tick - 1 { expect_terrace_at(tab, pose) }
      expect is_shaded == (thief is not none)
      expect is_shaded == (tab.count(css(".hill-{pose.hill.name}.stalled")) == 1)

      // A shadow goes 1.5 north and 0.3 west for each 1 that it falls at first, and then drifts.
      (north, east) = (1.5 + 0.002 * F64(tick), 0.0007 * F64(tick) - 0.3)
      house = pose.village()[0]
      fall = F64(house.high - 100)
      expect is_filled(
        on_table,
        F64(house.top.south) - north * fall,
        F64(house.top.east) + east * fall,
      )
    }

    tab.type("Date", "{tick + 1}")
    for i, hill in Hill.all {
      (old_stance, is_shaded, old_x) = before[i]
      if is_shaded { expect stance(tab, hill) == old_stance }
      if is_shaded and tick >= 1820 { shaded_in_december += 1 }

      doing = doings[names.find(hill.title) else panic("a hill is missing")]
      if doing.starts_with("finished ") { continue }
      expect doing.strip_prefix("frozen by ") == run.thief(hill, tick)?.title
      expect doing.strip_prefix("blocked by ") == run.blocker(hill, tick)?.title
      expect (picture_x(tab, hill) == old_x) == (is_shaded or doing.starts_with("blocked by "))
    }
  }

  // Each of December's four close calls has a hill on its shaded side.
  expect shaded_in_december >= 4
}

fn picture(tab: BrowserTab) -> List<Text> {
  hills =
    Hill.all.flat_map(hill => stance(tab, hill) + [attribute(tab, ".hill-{hill.name}", "style")])
  hills + [attribute(tab, ".on-table", "d"), attribute(tab, ".model", "viewBox")]
}

test "a date looks the same after a jump, a rewind or a spell of playing" {
  tab = open_tab("/")
  tab.set_frame_rate(7)
  tab.type("Date", "1200")
  earlier = picture(tab)
  tab.click("Play")
  wait(2s)
  tab.click("Pause")
  (date, played) = (tab.value("Date"), picture(tab))
  expect played != earlier

  tab.type("Date", "2220")
  tab.type("Date", date)
  expect picture(tab) == played
  tab.reload()
  tab.type("Date", date)
  expect picture(tab) == played
}

test "the shadows on the table fall north, by the height of the hill and the slope of the sun" {
  tab = open_tab("/")
  on_table = attribute(tab, ".on-table", "d")

  // Vic Tor's summit is 102 mm above (425, 105), so its shadow is 153 mm north and 31 mm west.
  expect is_filled(on_table, 27_200.0, 7_400.0)
  expect not is_filled(on_table, 21_500.0, 6_000.0) and not is_filled(on_table, 52_000.0, 10_500.0)
}

test "in October, the table's shadows reach behind each summit and each frozen sundial" {
  tab = open_tab("/")
  tab.type("Date", "900")
  on_table = attribute(tab, ".on-table", "d")
  field = original_race().fields[900]
  frozen = field.poses.filter(pose => is_drawn_in_shadow(tab, pose.hill))
  expect frozen.size == 2
  for pose in frozen {
    // On 16 October, a shadow goes 3.3 north and 0.33 east for each 1 that it falls.
    (dial, height) = (pose.dial(), F64(pose.card_top(0)))
    expect is_filled(on_table, F64(dial.south) - 3.3 * height, F64(dial.east) + 0.33 * height)
  }

  for pose in field.poses {
    summit = F64(pose.summit())
    expect is_filled(on_table, F64(pose.at.south) - 3.3 * summit, F64(pose.at.east) + 0.33 * summit)
  }
}
