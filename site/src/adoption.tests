// Adopting a hill, undoing and redoing, and the route that the browser saves.
import random
import test_tabs { BrowserTab, css, open_tab, wait }
import ./helpers/readings { attribute, pin_spot, result }
import ./helpers/steps { adopt_hill }

with test_tabs

test "the arrow keys move a pin, and each move or reset can be undone" {
  set_time_limit(120s)
  tab = open_tab("/")
  adopt_hill(tab, "Vic Tor")
  east = pin_spot(tab, 1).1
  tab.press_in("Pin 1", "right")
  tab.press_in("Pin 1", "up")
  expect pin_spot(tab, 1) == (755.0, east + 25.0)
  tab.click("Reset pins")
  expect pin_spot(tab, 1) == (730.0, east) and result(tab) == "4th, finished 1 Dec"
  tab.click("Undo")
  expect pin_spot(tab, 1) == (755.0, east + 25.0)
  tab.press("ctrl+z")
  expect pin_spot(tab, 1) == (755.0, east)
}

test "the help for pins says that a hill needn't reach one" {
  tab = open_tab("/")
  adopt_hill(tab, "Vic Tor")
  expect tab.has_text(css("#pin-help"), "a hill may pass wide of one")
}

test "adopting another hill or giving one up brings back the original race" {
  tab = open_tab("/")
  adopt_hill(tab, "Vic Tor")
  tab.press_in("Pin 1", "up")
  adopt_hill(tab, "Out Law")
  expect tab.is_visible("Adopted: Out Law") and result(tab) == "10th, 95 mm short"
  expect tab.count(css(".pin")) == 4
  tab.click("Give it up")
  expect tab.count(css(".pin")) == 0
}

test "Watch it run starts from September, even if the race is already playing" {
  tab = open_tab("/")
  adopt_hill(tab, "Vic Tor")
  tab.set_frame_rate(10)
  tab.type("Date", "1500")
  tab.click("Play")
  wait(500ms)
  tab.click("Watch it run")
  wait(500ms)
  expect tab.texts(css(".date")) == ["2 September"]
}

test "a route outlasts a reload, and a button brings it back if it's given up or undone" {
  set_time_limit(120s)
  tab = open_tab("/")
  adopt_hill(tab, "Vic Tor")
  tab.press_in("Pin 1", "up")
  match each(none, some(("Give it up", "Undo")), some(("Undo", "Redo"))) {
    none => tab.reload()
    some((slip, remedy)) => for button in [slip, remedy] { tab.click(button) }
  }

  expect tab.is_visible("Adopted: Vic Tor") and pin_spot(tab, 1) == (730.0, 395.0)
}

type Step = adopt | nudge | reset | give_up | undo | redo | reload

// The adopted hill's route, which begins where that hill starts, and how the hill does on it.
fn work(tab: BrowserTab) -> Text? {
  if tab.count(css(".thread")) == 0 { return none }
  "{attribute(tab, ".thread", "d")} {result(tab)}"
}

fn change(tab: BrowserTab, step: Step, edit rng: random.Rng) {
  if step == :adopt or work(tab) is none {
    title = Hill.all[rng.below(12)].title
    if not tab.is_visible("Adopted: {title}") { adopt_hill(tab, title) }
  } else if step == :give_up {
    tab.click("Give it up")
  } else if step == :reset and tab.is_enabled("Reset pins") {
    tab.click("Reset pins")
  } else {
    tab.press_in("Pin {1 + rng.below(4)}", ["up", "down", "left", "right"][rng.below(4)])
  }
}

test "whatever is done, the buttons go back and forth through it, and a reload keeps the latest" {
  set_time_limit(240s)
  var rng = random.new(each(1, 2)), steps = List.filled_by(35, i => Step.all[i % 7])
  rng.shuffle(edit steps)
  tab = open_tab("/")
  var past = List<Text?>(), undone = List<Text?>()
  for step in steps {
    before = work(tab)
    match step {
      :undo => if past.pop() is some(expected) {
        tab.click("Undo")
        expect work(tab) == expected
        undone.push(before)
      }
      :redo => if undone.pop() is some(expected) {
        tab.click("Redo")
        expect work(tab) == expected
        past.push(before)
      }
      :reload => {
        tab.reload()
        expect work(tab) == before
        past.clear()
        undone.clear()
      }
      else => {
        change(tab, step, edit rng)
        if work(tab) == before { continue }
        past.push(before)
        undone.clear()
      }
    }

    expect (tab.is_visible("Undo") and tab.is_enabled("Undo")) == not past.is_empty()
    expect (tab.is_visible("Redo") and tab.is_enabled("Redo")) == not undone.is_empty()
  }
}

test "another tab takes up the route, and neither its Undo nor its held pin can erase that" {
  tab = open_tab("/")
  adopt_hill(tab, "Vic Tor")
  tab.focus("Pin 1")
  tab.key_down("down")
  other = open_tab("/")
  other.press_in("Pin 1", "up")
  tab.key_up("down")
  tab.press("ctrl+z")
  expect pin_spot(tab, 1) == (730.0, 395.0) and work(other) == work(tab)
}

test "a saved route that breaks the rules is ignored" {
  tab = open_tab("/")
  adopt_hill(tab, "Vic Tor")
  text = tab.stored(:local, "ward") else panic("nothing was saved")
  (good, bad) =
    each(("73000", "1"), ("vic_tor", "ben_nevis"), (`{"south":73000,"east":37000},`, ""))
  tab.store(:local, "ward", text.replace(good, bad))
  tab.reload()
  expect work(tab) is none and tab.count(css(".hill")) == 12
}

test "pins can be moved, undone and redone when the browser won't save them" {
  tab = open_tab("/")
  tab.set_storage_full(true)
  adopt_hill(tab, "Vic Tor")
  tab.press_in("Pin 1", "up")
  tab.press("ctrl+z")
  expect pin_spot(tab, 1) == (730.0, 370.0)
  tab.press("ctrl+shift+z")
  expect pin_spot(tab, 1) == (730.0, 395.0)
}
