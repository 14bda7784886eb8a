// The order of the hills on a date.
import ./hills { Hill }
import ./race { Race }
import ./season { Tick, last_tick }
import ./terrain { finish_line }

// Once a hill has finished, `south` stays as it was at that tick, and settles a dead heat.
pub data Standing { hill: Hill, finish: Tick?, south: Int }

pub fn standing_of(race: Race, hill: Hill, now: Tick) -> Standing {
  claim result.hill == hill

  for tick in 0..=now {
    south = race.pose(hill, tick).at.south
    if south >= finish_line { return Standing { hill, finish: tick, south } }
  }

  Standing { hill, finish: none, south: race.pose(hill, now).at.south }
}

pub fn standings(race: Race, now: Tick) -> List<Standing> {
  ranked(Hill.all.map(hill => standing_of(race, hill, now)))
}

fn ranked(entries: [Standing]) -> List<Standing> {
  claim is_permutation(result, entries)
  claim every i in 1..result.size { not is_ahead(result[i], result[i - 1]) }

  entries.sorted_by(
    entry => (entry.finish.map(tick => Int(tick)) else (last_tick + 1), -entry.south)
  )
}

spec fn is_ahead(a: Standing, b: Standing) -> Bool {
  if a.finish == b.finish { return a.south > b.south }
  a.finish is some(first) and (if b.finish is some(second) { first < second } else { true })
}

// The winner's place is 1.
pub fn place_of(hill: Hill, order: [Standing]) -> Int {
  (order.find_where(entry => entry.hill == hill) else panic("a hill has no place")) + 1
}
