import test_tabs { BrowserTab, css, role }
import ./reading { is_in_sight }
import ./rules/scheme { Letter }
import ./scheming {
  adopt, keep, letters, make_a, marked, nudge, open_desk, plant, results, row_a, row_b, rows,
}

with test_tabs

fn expect_refusal(tab: BrowserTab, reason: Str) {
  expect tab.is_disabled("Keep this scheme") and tab.texts(css("#refusal")) == [reason]
}

test "two schemes are kept, and outlast a reload" {
  set_time_limit(120s)
  tab = open_desk()
  adopt(tab, "Out Law")
  expect_refusal(tab, "These are the usual pins. Move one first.")
  nudge(tab, 1, "down", steps: 3)
  keep(tab)
  expect rows(tab) == [row_a] and marked(tab) == "A"
  expect_refusal(tab, "These pins are already kept as A.")
  tab.click("Reset pins")
  nudge(tab, 1, "left")
  keep(tab)
  expect rows(tab) == [row_a, row_b] and marked(tab) == "B"
  tab.click("Give it up")
  tab.reload()
  expect rows(tab) == [row_a, row_b] and marked(tab) == ""
  expect_refusal(tab, "Adopt a hill and move a pin first.")
}

test "eight schemes leave the result and the order in sight, and a ninth is refused" {
  set_time_limit(240s)
  tab = open_desk()
  adopt(tab, "Tumble Down")
  for _ in 0..8 {
    nudge(tab, 1, "down")
    keep(tab)
  }

  eight = rows(tab)
  expect letters(tab) == "ABCDEFGH" and tab.count(css(".order tbody tr")) == 12
  expect is_in_sight(tab, ".results, .order tbody tr, .verdict", 860)
  expect tab.bounding_boxes(css(".scheme")).all(row => row.y + row.height <= 860.0)
  nudge(tab, 1, "down")
  expect_refusal(tab, "Eight are kept. Remove one first.")
  expect rows(tab) == eight
}

test "a damaged scheme is ignored, the others stay, and its letter is free" {
  set_time_limit(120s)
  tab = open_desk()
  for letter in Letter.all[..3] { plant(tab, letter) }
  text = tab.stored(:unsent, "scheme/B") else panic("B wasn't stored")
  for damaged in [
    "",
    "null",
    text[..40],
    text.replace("12500", "12600"),
    text.replace("10th", "1st"),
  ] {
    tab.store(:unsent, "scheme/B", damaged)
    tab.reload()
    expect letters(tab) == "AC"
  }

  make_a(tab)
  keep(tab)
  expect letters(tab) == "ABC" and marked(tab) == "B"
}

test "a scheme that can't be stored isn't listed, and the page says so" {
  set_time_limit(120s)
  tab = open_desk()
  make_a(tab)
  tab.set_storage_full(true)
  keep(tab)
  expect rows(tab) == [] and tab.has_text(role(:alert), "The browser wouldn’t store that")
  tab.set_storage_full(false)
  keep(tab)
  expect rows(tab) == [row_a] and tab.count(css(".schemes [role=alert]")) == 0
}

test "a tab that has missed another's scheme doesn't write over it" {
  set_time_limit(120s)
  tab = open_desk()
  make_a(tab)
  plant(tab, :a, is_heard: false)
  expect rows(tab) == []
  keep(tab)
  expect rows(tab) == ["A Tumble Down 10th, finished 20 Dec", "B Out Law 6th, finished 6 Dec"]
}

test "a route that was saved before there were schemes still loads" {
  tab = open_desk()
  route = `{"hill":"out_law","route":{"pins":[{"south":73000,"east":34500},`
    + `{"south":109000,"east":64000},{"south":145000,"east":46000},{"south":181000,"east":66000}]}}`
  tab.store(:local, "ward", route)
  tab.reload()
  expect results(tab) == ["6th, finished 6 Dec", "was 10th, 95 mm short"] and rows(tab) == []
}
