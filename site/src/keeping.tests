// Keeping, opening and removing schemes, in one tab and in two.
import random
import test_tabs { BrowserTab, css, role }
import ./helpers/readings {
  attribute, chosen_view, is_in_sight, result, results, row_a, row_b, scheme_rows,
}
import ./helpers/steps {
  adopt_hill, hold_key, keep_scheme, open_desk, open_window, plant_scheme, reroute_out_law,
}
import ./rules/scheme { Letter }

with test_tabs

fn letters(tab: BrowserTab) -> Text { tab.texts(css(".letter")).join("") }

// The letter of the scheme that's marked as the one on the table.
fn marked(tab: BrowserTab) -> Text {
  tab.texts(css(".scheme[aria-current=true] .letter")).join("")
}

fn expect_refusal(tab: BrowserTab, reason: Str) {
  expect tab.is_disabled("Keep this scheme") and tab.texts(css("#refusal")) == [reason]
}

test "two schemes are kept, outlast a reload, and open as one step for Undo" {
  set_time_limit(240s)
  tab = open_desk()
  adopt_hill(tab, "Out Law")
  expect_refusal(tab, "These are the usual pins. Move one first.")
  hold_key(tab, 1, "down", steps: 3)
  keep_scheme(tab)
  expect scheme_rows(tab) == [row_a] and marked(tab) == "A"
  expect_refusal(tab, "These pins are already kept as A.")
  tab.click("Reset pins")
  hold_key(tab, 1, "left")
  keep_scheme(tab)
  expect scheme_rows(tab) == [row_a, row_b] and marked(tab) == "B"
  tab.click("Give it up")
  tab.reload()
  expect scheme_rows(tab) == [row_a, row_b] and marked(tab) == ""
  expect_refusal(tab, "Adopt a hill and move a pin first.")

  tab.type("Date", "1300")
  tab.click(role(:button, "Vic Tor"))
  tab.click("Open scheme A")
  expect tab.texts(css(".date")) == ["5 November"] and tab.is_visible("Daylight survey: Vic Tor")
  expect results(tab) == ["6th, finished 6 Dec", "was 10th, 95 mm short"] and marked(tab) == "A"
  tab.click("Undo")
  expect tab.is_visible("Adopted: none") and scheme_rows(tab) == [row_a, row_b]
}

test "eight schemes leave the result and the order in sight, and a ninth is refused" {
  set_time_limit(240s)
  tab = open_desk()
  adopt_hill(tab, "Tumble Down")
  for _ in 0..8 {
    hold_key(tab, 1, "down")
    keep_scheme(tab)
  }

  eight = scheme_rows(tab)
  expect letters(tab) == "ABCDEFGH" and tab.count(css(".order tbody tr")) == 12
  expect is_in_sight(tab, ".results, .order tbody tr, .verdict", 860)
  expect tab.bounding_boxes(css(".scheme")).all(row => row.y + row.height <= 860.0)
  hold_key(tab, 1, "down")
  expect_refusal(tab, "Eight are kept. Remove one first.")
  expect scheme_rows(tab) == eight

  ninth = "C Tumble Down {result(tab)}"
  tab.click("Remove scheme C")
  expect letters(tab) == "ABDEFGH" and tab.is_visible("Put back")
  keep_scheme(tab)
  expect scheme_rows(tab) == eight[..2] + [ninth] + eight[3..] and marked(tab) == "C"
  expect not tab.is_visible("Put back")
}

test "a damaged scheme is ignored, the others stay, and its letter is free" {
  set_time_limit(240s)
  tab = open_desk()
  for letter in Letter.all[..3] { plant_scheme(tab, letter) }
  text = tab.stored(:unsent, "scheme/B") else panic("B wasn't stored")
  for damaged in [
    "",
    "null",
    text[..40],
    text.replace("12500", "12600"),
    text.replace("10th", "1st"),
  ] {
    tab.store(:unsent, "scheme/B", damaged)
    tab.reload()
    expect letters(tab) == "AC"
  }

  reroute_out_law(tab)
  keep_scheme(tab)
  expect letters(tab) == "ABC" and marked(tab) == "B"
}

test "a scheme that can't be stored isn't listed, and the page says so" {
  set_time_limit(240s)
  tab = open_desk()
  reroute_out_law(tab)
  tab.set_storage_full(true)
  keep_scheme(tab)
  expect scheme_rows(tab) == [] and tab.has_text(role(:alert), "The browser wouldn’t store that")
  tab.set_storage_full(false)
  keep_scheme(tab)
  expect scheme_rows(tab) == [row_a] and tab.count(css(".schemes [role=alert]")) == 0
}

test "a tab that has missed another's scheme doesn't write over it" {
  set_time_limit(240s)
  tab = open_desk()
  reroute_out_law(tab)
  plant_scheme(tab, :a, is_heard: false)
  expect scheme_rows(tab) == []
  keep_scheme(tab)
  expect scheme_rows(tab)
    == ["A Tumble Down 10th, finished 20 Dec", "B Out Law 6th, finished 6 Dec"]
}

test "a route that was saved before there were schemes still loads" {
  tab = open_desk()
  route = `{"hill":"out_law","route":{"pins":[{"south":73000,"east":34500},`
    + `{"south":109000,"east":64000},{"south":145000,"east":46000},{"south":181000,"east":66000}]}}`
  tab.store(:local, "ward", route)
  tab.reload()
  expect results(tab) == ["6th, finished 6 Dec", "was 10th, 95 mm short"] and scheme_rows(tab) == []
}

test "a tab that has missed a change can't remove or put back over a scheme that it hasn't shown" {
  set_time_limit(240s)
  tab = open_desk()
  reroute_out_law(tab)
  keep_scheme(tab)
  button = each("Remove scheme A", "Put back")
  if button == "Put back" { tab.click("Remove scheme A") }
  plant_scheme(tab, :a, is_heard: false)
  tab.click(button)
  expect scheme_rows(tab) == ["A Tumble Down 10th, finished 20 Dec"]
    and not tab.is_visible("Put back")
}

test "a scheme that can't be put back yet can be put back later" {
  tab = open_desk()
  plant_scheme(tab, :a)
  tab.click("Remove scheme A")
  tab.set_storage_full(true)
  tab.click("Put back")
  expect letters(tab) == "" and tab.has_text(role(:alert), "The browser wouldn’t store that")
  tab.set_storage_full(false)
  tab.click("Put back")
  expect letters(tab) == "A"
}

test "a double click removes just one scheme" {
  tab = open_desk()
  for letter in Letter.all { plant_scheme(tab, letter) }
  tab.double_click("Remove scheme B")
  expect letters(tab) == "ACDEFGH"
}

test "the keyboard keeps, removes, puts back and opens a scheme, on a desk or a phone" {
  set_time_limit(240s)
  (width, height) = each((1440, 860), (320, 568))
  tab = open_window(width, height)
  reroute_out_law(tab)
  tab.press_in("Keep this scheme", "enter")
  expect tab.is_focused("Open scheme A")
  for key in ["tab", "enter"] { tab.press(key) }
  expect scheme_rows(tab) == []
    and tab.is_focused("Put back")
    and result(tab) == "6th, finished 6 Dec"
  tab.press("space")
  expect scheme_rows(tab) == [row_a] and tab.is_focused("Open scheme A")
  expect not tab.overflows_horizontally(css(".notes, .schemes, .summary"))

  // In December, "The hills" has left the first pin behind.
  tab.click("Reset pins")
  tab.type("Date", "2200")
  tab.click("The hills")
  tab.press_in("Open scheme A", "enter")
  expect marked(tab) == "A" and chosen_view(tab) == "Whole table"
}

// The adopted hill's route, which begins where that hill starts, and its row as the list would give
// it.
data Attempt { thread: Text, row: Text }

fn on_table(tab: BrowserTab) -> Attempt? {
  if tab.count(css(".thread")) == 0 { return none }
  hill = tab.texts(css(".ward h2"))[0].replace("Adopted: ", "")
  Attempt { thread: attribute(tab, ".thread", "d"), row: "{hill} {result(tab)}" }
}

type Step = keep_another | open | remove | put_back | undo | redo | reload

test "whatever two tabs do, a scheme stays as it was kept until it's removed" {
  set_time_limit(400s)
  var rng = random.new(3)
  var steps = List.filled_by(28, i => Step.all[i % 7]) + List.filled(4, Step.keep_another)
  rng.shuffle(edit steps)
  tabs = [open_desk(), open_desk()]

  // The list as it should be, and which tab can put back what.
  var model = List<Attempt?>.filled(8, none)
  var removed: (Int, Int, Attempt?)? = none
  for step in steps {
    who = if step == :put_back and removed is some(it) { it.0 } else { rng.below(2) }
    tab = tabs[who]
    taken = [0, 1, 2, 3, 4, 5, 6, 7].filter(i => model[i] is not none)
    pick = taken.get(rng.below(max(taken.size, 1)))
    match step {
      :keep_another => {
        title = ["Out Law", "Vic Tor"][rng.below(2)]
        if not tab.is_visible("Adopted: {title}") { adopt_hill(tab, title) }
        hold_key(tab, 1 + rng.below(4), "down")
        expect tab.is_disabled("Keep this scheme") == model.has(on_table(tab))
        if model.has(on_table(tab)) { continue }
        keep_scheme(tab)
        model[model.find(none) else panic("the list is full")] = on_table(tab)
        removed = none
      }
      :open => if pick is some(i) {
        tab.click("Open scheme {Letter.all[i].title}")
        expect on_table(tab) == model[i] and marked(tab) == Letter.all[i].title
      }
      :remove => if pick is some(i) {
        before = on_table(tab)
        tab.click("Remove scheme {Letter.all[i].title}")
        expect on_table(tab) == before
        removed = (who, i, model[i])
        model[i] = none
      }
      :put_back => if removed.take() is some((_, i, attempt)) {
        tab.click("Put back")
        model[i] = attempt
      }
      :undo => tab.press_in("Date", "ctrl+z")
      :redo => tab.press_in("Date", "ctrl+shift+z")
      :reload => {
        tab.reload()
        if removed is some(it) and it.0 == who { removed = none }
      }
    }

    expected = Letter.all.filter_map(it => model[Int(it)].map(kept => "{it.title} {kept.row}"))
    for i, other in tabs {
      expect scheme_rows(other) == expected
      expect other.is_visible("Put back") == (removed is some(it) and it.0 == i)
    }
  }
}

test "in any window, eight schemes fit across, and a selected hill's total can be seen" {
  set_time_limit(240s)
  tab = open_desk()
  for letter in Letter.all { plant_scheme(tab, letter) }
  for (width, height) in [
    (320, 568), (568, 320), (800, 390), (768, 1024), (1180, 820), (1366, 650), (1260, 700),
  ] {
    tab.resize(width, height)
    expect letters(tab) == "ABCDEFGH"
    expect not tab.overflows_horizontally(css("html, .notes, .schemes, .summary"))
    tab.click(role(:button, "Out Law"))
    expect is_in_sight(tab, ".verdict", height)
  }
}
