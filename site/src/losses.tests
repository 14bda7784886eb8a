// The survey's table of the days that each thief took, in ink and in pencil.
import test_tabs { css, role }
import ./helpers/races { rerouted_race }
import ./helpers/readings { is_in_sight, losses }
import ./helpers/steps {
  adopt_hill, hold_key, keep_scheme, lay_in_pencil, open_desk, reroute_out_law,
}
import ./rules/point { at_mm }
import ./rules/race { Race }
import ./rules/terrain { finish_line }

with test_tabs

test "the table counts to the finish, though the survey goes on, and it fits a phone" {
  set_time_limit(240s)
  tab = open_desk()
  reroute_out_law(tab)
  expect losses(tab) == [
    "Bye Law 0.00 14.65 −14.65", "Vic Tor 2.20 8.85 −6.65", "Impos Tor 5.05 0.70 +4.35",
    "Sod’s Law 4.50 5.65 −1.15", "In all 11.75 29.85 −18.10",
  ]
  expect tab.has_text(
    css(".verdict"),
    "loses 18.40 days of sun, including 6.65 days after its finish",
  )
  for (width, height) in [(390, 800), (320, 568), (800, 390)] {
    tab.resize(width, height)
    tab.click(role(:button, "Out Law"))
    expect is_in_sight(tab, ".verdict", height)
    expect not tab.overflows_horizontally(css("html, .notes, .losses, .losses :is(div, th, td)"))
  }
}

// A figure as it's printed, in hundredths of a day.
fn hundredths(figure: Str) -> Int {
  expect figure.cut('.').1?.size == 2
  figure.replace("−", "-").replace(".", "").to_int() else panic("{figure} isn't a number")
}

// A plain model of the table, which counts the ticks one at a time until the hill's finish.
fn hundredths_lost(hill: Hill, thief: Hill, run: Race) -> Int {
  var lost = 0
  for field in run.fields[..2220] {
    if field.poses[Int(hill)].at.south >= finish_line { break }
    if field.thieves[Int(hill)] == thief { lost += 5 }
  }

  lost
}

test "every hill's table agrees with a plain count of both races, and adds up as it's printed" {
  set_time_limit(300s)
  now = rerouted_race(:vic_tor, 1, at_mm(0, 25))
  was = rerouted_race(:out_law, 1, at_mm(0, -75))
  tab = open_desk()
  reroute_out_law(tab)
  keep_scheme(tab)
  lay_in_pencil(tab, "Scheme A, Out Law")
  adopt_hill(tab, "Vic Tor")
  hold_key(tab, 1, "up")
  for hill in Hill.all {
    tab.click(role(:button, hill.title))
    var printed = tab.texts(css(".losses td"))
      .chunks(4)
      .map(
        cells => (copy cells[0], hundredths(cells[1]), hundredths(cells[2]), hundredths(cells[3]))
      )
    totals = printed.pop()
    expect totals
      == ("In all", printed.sum(it => it.1), printed.sum(it => it.2), printed.sum(it => it.3))

    counted = Hill.all.filter_map(thief => {
      (lost, pencil_lost) = (hundredths_lost(hill, thief, now), hundredths_lost(hill, thief, was))
      if lost + pencil_lost == 0 {
        none
      } else {
        ("{thief.title}", lost, pencil_lost, lost - pencil_lost)
      }
    })

    expect printed == counted.sorted_by(it => -it.3.abs())
  }
}
