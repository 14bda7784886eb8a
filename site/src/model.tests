import test_tabs { BrowserTab, css, open_tab, wait }
import ./reading { attribute, is_filled, number }
import ./rules/hills { Hill }
import ./rules/race

with test_tabs

// Where the hill's body, its first leg and its last house are drawn.
fn stance(tab: BrowserTab, hill: Hill) -> List<Text> {
  [
    attribute(tab, ".hill-{hill.name} .crank", "transform"),
    attribute(tab, ".hill-{hill.name} > :first-child", "d"),
    attribute(tab, ".hill-{hill.name} > :last-child", "d"),
  ]
}

fn is_drawn_in_shadow(tab: BrowserTab, hill: Hill) -> Bool {
  dial = ".hill-{hill.name} .dial"
  shadow = attribute(tab, ".hill-{hill.name} .on-terrace", "d")
  is_filled(shadow, number(tab, dial, "cx"), number(tab, dial, "cy"))
}

test "a hill stands just when a shadow is drawn on its sundial, or the list calls it blocked" {
  set_time_limit(120s)
  tab = open_tab("/")
  var shaded = 0, blocked = 0
  for tick in 250..1500 by 125 {
    tab.type("Date", "{tick}")
    before = Hill.all.map(hill => (hill, stance(tab, hill), is_drawn_in_shadow(tab, hill)))
    for (hill, _, is_shaded) in before {
      expect is_shaded == (tab.count(css(".hill-{hill.name}.stalled")) == 1)
    }

    (names, doings) = (tab.texts(css(".order .name")), tab.texts(css(".doing")))
    tab.type("Date", "{tick + 1}")
    for (hill, old_stance, is_shaded) in before {
      has_moved = stance(tab, hill) != old_stance
      doing = doings[names.find(hill.title) else panic("a hill is missing")]
      is_blocked = doing.starts_with("blocked by ")
      expect is_shaded == doing.starts_with("frozen by ")
      expect has_moved == not (is_shaded or is_blocked)
      if is_shaded { shaded += 1 }
      if is_blocked { blocked += 1 }
    }
  }

  // Now and then, a sunlit hill is boxed in by its neighbors.
  expect shaded >= 5 and 1 <= blocked <= (120 - shaded) / 10
}

fn picture(tab: BrowserTab) -> List<Text> {
  hills =
    Hill.all.flat_map(hill => stance(tab, hill) + [attribute(tab, ".hill-{hill.name}", "style")])
  hills + [attribute(tab, ".on-table", "d"), attribute(tab, ".model", "viewBox")]
}

test "a date looks the same after a jump, a rewind or a spell of playing" {
  tab = open_tab("/")
  tab.set_frame_rate(7)
  tab.type("Date", "1200")
  earlier = picture(tab)
  tab.click("Play")
  wait(2s)
  tab.click("Pause")
  (date, played) = (tab.value("Date"), picture(tab))
  expect played != earlier

  tab.type("Date", "2220")
  tab.type("Date", date)
  expect picture(tab) == played
  tab.reload()
  tab.type("Date", date)
  expect picture(tab) == played
}

test "the shadows on the table fall north, by the height of the hill and the slope of the sun" {
  tab = open_tab("/")
  on_table = attribute(tab, ".on-table", "d")

  // Vic Tor's summit is 102 mm above (425, 105), so its shadow is 153 mm north and 31 mm west.
  expect is_filled(on_table, 27_200.0, 7_400.0)
  expect not is_filled(on_table, 21_500.0, 6_000.0) and not is_filled(on_table, 52_000.0, 10_500.0)
}

test "in October, the table's shadows reach behind each summit and each frozen sundial" {
  tab = open_tab("/")
  tab.type("Date", "900")
  on_table = attribute(tab, ".on-table", "d")
  field = race.run(race.usual_routes()).fields[900]
  frozen = field.poses.filter(pose => is_drawn_in_shadow(tab, pose.hill))
  expect frozen.size == 2
  for pose in frozen {
    // On 16 October, a shadow goes 3.3 north and 0.33 east for each 1 that it falls.
    (dial, height) = (pose.dial(), F64(pose.card_top(0)))
    expect is_filled(on_table, F64(dial.south) - 3.3 * height, F64(dial.east) + 0.33 * height)
  }

  for pose in field.poses {
    summit = F64(pose.summit())
    expect is_filled(on_table, F64(pose.at.south) - 3.3 * summit, F64(pose.at.east) + 0.33 * summit)
  }
}
