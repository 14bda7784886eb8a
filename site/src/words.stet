// How the page words what the rules have worked out.
import ./rules/body { Pose }
import ./rules/hills { Hill }
import ./rules/point { mm }
import ./rules/race { Race }
import ./rules/season { Tick, last_tick, short_date, ticks_per_day }
import ./rules/standings { Standing, place_of }
import ./rules/tactics { Intent }
import ./rules/terrain

pub fn status(entry: Standing, race: Race, tick: Tick) -> Text {
  // A racing hill that keeps its place reads as frozen by its thief, or blocked by its blocker.
  spec at = race.pose(entry.hill, tick).at
  spec is_racing = entry.finish is none and at.south < terrain.finish_line and tick < last_tick
  claim if is_racing and race.pose(entry.hill, tick + 1).at == at {
    if race.thief(entry.hill, tick) is some(thief) {
      result == "frozen by {thief.title}"
    } else {
      race.blocker(entry.hill, tick) is some(blocker) and result == "blocked by {blocker.title}"
    }
  }

  if entry.finish is not none or tick == last_tick { return outcome(entry) }
  hill = entry.hill
  activity(
    race.pose(hill, tick),
    race.thief(hill, tick),
    race.blocker(hill, tick),
    race.intent(hill, tick),
  )
}

pub fn outcome(entry: Standing) -> Text {
  if entry.finish is some(tick) { return "finished {short_date(tick)}" }
  "{(terrain.finish_line - entry.south).ceil_div(mm)} mm short"
}

pub fn result_in(race: Race, hill: Hill) -> Text {
  order = standings.standings(race, last_tick)
  place = place_of(hill, order)
  "{ordinal(place)}, {outcome(order[place - 1])}"
}

fn activity(pose: Pose, thief: Hill?, blocker: Hill?, intent: Intent) -> Text {
  if thief is some(rival) { return "frozen by {rival.title}" }
  if blocker is some(rival) { return "blocked by {rival.title}" }
  match intent {
    :swerve(rival) => "dodging {rival.title}"
    :peer(rival) => "peering over {rival.title}"
    :spite(cousin) => "spiting {cousin.title}"
    :march if pose.frost > 0 => "thawing"
    :march if terrain.is_water(pose.at) => "wading"
    :march => "in the sun"
  }
}

type Days = Decimal(2)

pub fn days(ticks: Int) -> Text {
  // What's printed is exact, so printed lengths add up just as their ticks do.
  claim Days.read(result.cut(' ').0) is some(printed)
    and printed.units * ticks_per_day == 100 * ticks

  "{in_days(ticks)} days"
}

pub fn in_days(ticks: Int) -> Text {
  claim Days.read(result) is some(printed) and printed.units * ticks_per_day == 100 * ticks

  "{Days.units(100 * ticks / ticks_per_day)}"
}

pub fn change_in_days(ticks: Int) -> Text {
  claim if ticks > 0 { result == "+{in_days(ticks)}" }
  claim if ticks < 0 { result == "−{in_days(-ticks)}" }
  claim if ticks == 0 { result == in_days(0) }

  sign = if ticks > 0 { "+" } else if ticks < 0 { "−" } else { "" }
  "{sign}{in_days(ticks.abs())}"
}

// There are only twelve places.
pub fn ordinal(place: Int) -> Text {
  match place {
    1 => "1st"
    2 => "2nd"
    3 => "3rd"
    else => "{place}th"
  }
}
