// The order of the hills on a date.
import ./hills { Hill, hill_count }
import ./race { Race }
import ./season { Tick, last_tick }
import ./terrain { finish_line }

// Once a hill has finished, `south` stays as it was at that tick, and settles a dead heat.
pub data Standing { hill: Hill, finish: Tick?, south: Int }

// The hill's middle is north of the finish line at every tick before this one.
spec fn is_racing_until(race: Race, hill: Hill, end: Tick) -> Bool {
  every tick in 0..end { race.pose(hill, tick).at.south < finish_line }
}

// A hill finishes at the first tick when its middle is on the line or over it.
spec fn is_true_of(entry: Standing, race: Race, now: Tick) -> Bool {
  end = entry.finish else now
  end <= now
    and is_racing_until(race, entry.hill, end)
    and entry.south == race.pose(entry.hill, end).at.south
    and (entry.finish is not none) == (entry.south >= finish_line)
}

pub fn standing_of(race: Race, hill: Hill, now: Tick) -> Standing {
  claim result.hill == hill and is_true_of(result, race, now)

  for tick in 0..=now {
    south = race.pose(hill, tick).at.south
    if south >= finish_line { return Standing { hill, finish: tick, south } }
  }

  Standing { hill, finish: none, south: race.pose(hill, now).at.south }
}

pub fn standings(race: Race, now: Tick) -> List<Standing> {
  claim result.size == hill_count
  claim every hill: Hill {
    any entry in result { entry.hill == hill }
  }

  claim every entry in result { is_true_of(entry, race, now) }
  claim every i, entry in result {
    every j in 0..i { not is_ahead(entry, result[j]) }
  }

  ranked(Hill.all.map(hill => standing_of(race, hill, now)))
}

fn ranked(entries: [Standing]) -> List<Standing> {
  claim is_permutation(result, entries)
  claim every i in 1..result.size { not is_ahead(result[i], result[i - 1]) }

  entries.sorted_by(
    entry => (entry.finish.map(tick => Int(tick)) else (last_tick + 1), -entry.south)
  )
}

spec fn is_ahead(a: Standing, b: Standing) -> Bool {
  if a.finish == b.finish { return a.south > b.south }
  a.finish is some(first) and (if b.finish is some(second) { first < second } else { true })
}

// The winner's place is 1.
pub fn place_of(hill: Hill, order: [Standing]) -> Int {
  claim 1 <= result <= order.size and order[result - 1].hill == hill

  (order.find_where(entry => entry.hill == hill) else panic("a hill has no place")) + 1
}
