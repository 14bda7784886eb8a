import test_tabs { css, open_tab, role }
import ./reading { attribute, number, numbers }
import ./rules/race
import ./rules/terrain { finish_line }

with test_tabs

test "the survey lists who stole a hill's daylight, and goes to the date of each theft" {
  tab = open_tab("/")
  tab.click(role(:button, "Impos Tor"))
  expect tab.texts(css(".verdict"))
    == ["It loses 26.4 days of sun. The worst thief is its own cousin Vic Tor, with 14.1 days."]
  expect tab.texts(css(".thief"))
    == ["Vic Tor", "Vic Tor", "Specta Tor", "Specta Tor", "Vic Tor", "Vic Tor"]
  expect tab.texts(css(".when"))
    == ["20–22 Sep", "5–14 Oct", "12–25 Oct", "8 Nov", "11–12 Nov", "26–30 Nov"]
  expect tab.texts(css(".lost"))
    == ["1.7 days", "7.2 days", "11.6 days", "0.7 days", "1.2 days", "4.0 days"]
  tab.click(css("li:nth-child(1) .theft"))
  expect tab.texts(css(".date")) == ["20 September"]
  expect tab.texts(css("tr:has([aria-pressed=true]) .doing")) == ["frozen by Vic Tor"]
}

test "each hill's total and its strip of daylight agree with a plain count of the race" {
  usual = race.run(race.usual_routes())
  tab = open_tab("/")
  for hill in Hill.all {
    racing = usual.fields[..2220].filter(field => field.poses[Int(hill)].at.south < finish_line)
    shaded =
      racing.filter(field => field.thieves[Int(hill)] is not none).map(field => F64(field.tick))
    tab.click(role(:button, hill.title))
    expect number(tab, ".sunlit", "width") == F64(racing.size)
    bars = attribute(tab, ".shaded", "d")
    expect bars.split('Z').list().filter_map(bar => numbers(bar).first()) == shaded
    total = numbers(tab.texts(css(".verdict"))[0]).first() else 0.0
    expect total == F64((shaded.size + 1) / 2) / 10.0
  }
}

test "a hill that's never shaded has an empty survey, which can be closed" {
  tab = open_tab("/")
  tab.click(role(:button, "Eider Down"))
  expect tab.is_visible("Nobody steals a minute of its daylight.")
  expect tab.count(css(".theft")) == 0
  tab.click("Close the survey")
  expect tab.count(css(".verdict")) == 0
}

test "the notes on the model say the same, and each points at where the hill was standing" {
  tab = open_tab("/")
  tab.click("Whole table")
  tab.click(role(:button, "Impos Tor"))
  expect tab.texts(css(".who")) == tab.texts(css(".thief"))
  expect tab.texts(css(".detail"))[2] == "12–25 Oct · 11.6 days"

  tab.click(css("li:nth-child(6) .theft"))
  expect tab.texts(css(".note.now .detail")) == ["26–30 Nov · 4.0 days"]
  scene = numbers(attribute(tab, ".note.now .scene", "transform"))
  bottom_card = numbers(attribute(tab, ".hill-impos_tor > g:has(.dial)", "transform"))
  expect scene[0].is_near(bottom_card[4], 0.1)
}
