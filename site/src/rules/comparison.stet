// How the race on the table differs from the one in pencil.
import ./body { Pose }
import ./daylight { record_of }
import ./field { Field }
import ./hills { Hill }
import ./point { mm }
import ./race { Race }
import ./season { Tick, last_tick }
import ./standings { standing_of }
import ./terrain { finish_line }

// How each hill stands in the pencil race on this date, unless it's in the same place on the table.
pub fn sketches_of(pencil_race: Race, field: Field) -> List<Pose> {
  claim every sketch in result { sketch == pencil_race.pose(sketch.hill, field.tick) }
  claim every i, pose in pencil_race.fields[field.tick].poses {
    if i < field.poses.size {
      (south, east) =
        (pose.at.south - field.poses[i].at.south, pose.at.east - field.poses[i].at.east)
      result.has(pose) == (south * south + east * east > 10 * mm * 10 * mm)
    }
  }

  pencil_race.fields[field.tick].poses.filter(
    pose => pose.at.minus(field.poses[Int(pose.hill)].at).length_squared() > (10 * mm).pow(2)
  )
}

pub data Parting { tick: Tick, hill: Hill }

// The first tick at which any hill has a sketch, and the hill that's then furthest from its own.
pub fn parting_of(race: Race, pencil_race: Race) -> Parting? {
  claim every tick in 0..=last_tick {
    (result is some(parting) and parting.tick <= tick) or every hill: Hill {
      gap_squared(hill, tick, race, pencil_race) <= 10 * mm * 10 * mm
    }
  }

  claim if result is some(parting) {
    widest = gap_squared(parting.hill, parting.tick, race, pencil_race)
    widest > 10 * mm * 10 * mm and every hill: Hill {
      gap = gap_squared(hill, parting.tick, race, pencil_race)
      gap < widest or (gap == widest and Int(hill) >= Int(parting.hill))
    }
  }

  for tick in 0..=last_tick {
    if sketches_of(pencil_race, race.fields[tick]).is_empty() { continue }
    spec sketch = sketches_of(pencil_race, race.fields[tick])[0]
    prove gap_squared(sketch.hill, tick, race, pencil_race) > 10 * mm * 10 * mm
    furthest = Hill.all.max_by(
      hill => race.pose(hill, tick).at.minus(pencil_race.pose(hill, tick).at).length_squared()
    )
    return Parting { tick, hill: furthest else panic("there are no hills") }
  }

  none
}

spec fn gap_squared(hill: Hill, tick: Tick, race: Race, pencil_race: Race) -> Int {
  (now, was) = (race.pose(hill, tick).at, pencil_race.pose(hill, tick).at)
  (was.south - now.south) * (was.south - now.south) + (was.east - now.east) * (was.east - now.east)
}

// The hill's thief, if it had one, at each tick before its finish in this race or else the
// solstice.
pub fn record_to_finish(hill: Hill, race: Race) -> List<Hill?> {
  claim result.size <= last_tick
  claim every tick, thief in result {
    thief == race.thief(hill, tick) and race.pose(hill, tick).at.south < finish_line
  }

  claim result.size == last_tick or race.pose(hill, result.size).at.south >= finish_line

  finish = standing_of(race, hill, last_tick).finish else last_tick
  record_of(hill, race)[..finish]
}

// Ticks of daylight that were lost in the race on the table, and in the one in pencil.
pub data Loss { now: Int, was: Int }

pub fn Loss.change(self) -> Int { @now - @was }

pub data Charge { thief: Hill, loss: Loss }
pub data Account { charges: List<Charge>, total: Loss }

pub fn account_of(record: [Hill?], pencil_record: [Hill?]) -> Account {
  claim every charge in result.charges {
    charge.loss.now == record.count(it => it == charge.thief)
      and charge.loss.was == pencil_record.count(it => it == charge.thief)
  }

  claim every hill: Hill {
    (any charge in result.charges { charge.thief == hill })
      == (record.has(hill) or pencil_record.has(hill))
  }

  claim every i in 1..result.charges.size { comes_before(result.charges[i - 1], result.charges[i]) }
  claim result.total.now == record.count(it => it is not none)
  claim result.total.was == pencil_record.count(it => it is not none)

  // Each column adds up to its total.
  claim result.charges.sum(it => it.loss.now) == result.total.now
  claim result.charges.sum(it => it.loss.was) == result.total.was
  claim result.charges.sum(it => it.loss.change()) == result.total.change()

  proof thieves_add_up(record)
  proof thieves_add_up(pencil_record)
  Account {
    charges: ranked(charges_in(record, pencil_record)),
    total: Loss {
      now: record.count(it => it is not none),
      was: pencil_record.count(it => it is not none),
    },
  }
}

fn charges_in(record: [Hill?], pencil_record: [Hill?]) -> List<Charge> {
  claim every charge in result {
    charge.loss.now == record.count(it => it == charge.thief)
      and charge.loss.was == pencil_record.count(it => it == charge.thief)
  }

  claim every hill: Hill {
    (any charge in result { charge.thief == hill }) == (record.has(hill) or pencil_record.has(hill))
  }

  claim are_in_hills_order(result)
  claim result.sum(it => it.loss.now) == taken_by(Hill.all, record)
  claim result.sum(it => it.loss.was) == taken_by(Hill.all, pencil_record)

  var charges = List<Charge>()
  for i, thief in Hill.all {
    invariant every hill: Hill {
      (any charge in charges { charge.thief == hill })
        == (Int(hill) < i and (record.has(hill) or pencil_record.has(hill)))
    }

    invariant charges.sum(it => it.loss.now) == taken_by(Hill.all[..i], record)
    invariant charges.sum(it => it.loss.was) == taken_by(Hill.all[..i], pencil_record)

    if not record.has(thief) and not pencil_record.has(thief) { continue }
    loss = Loss {
      now: record.count(it => it == thief),
      was: pencil_record.count(it => it == thief),
    }

    charges.push(Charge { thief, loss })
  }

  charges
}

fn ranked(charges: [Charge]) -> List<Charge> {
  proved require are_in_hills_order(charges)
  claim is_permutation(result, charges)
  claim every i in 1..result.size { comes_before(result[i - 1], result[i]) }

  charges.sorted_by(it => -it.loss.change().abs())
}

spec fn are_in_hills_order(charges: [Charge]) -> Bool {
  every i, later in charges {
    every j in 0..i { Int(charges[j].thief) < Int(later.thief) }
  }
}

spec fn taken_by(thieves: [Hill], record: [Hill?]) -> Int {
  thieves.sum(thief => record.count(it => it == thief))
}

// Each stolen tick has just one thief.
proof fn thieves_add_up(record: [Hill?]) {
  claim taken_by(Hill.all, record) == record.count(it => it is not none)

  if record.size > 0 { thieves_add_up(record[1..]) }
}

// The largest change comes first, up or down. Hills are numbered as they're listed on 1 September.
spec fn comes_before(a: Charge, b: Charge) -> Bool {
  (first, second) = ((a.loss.now - a.loss.was).abs(), (b.loss.now - b.loss.was).abs())
  first > second or (first == second and Int(a.thief) < Int(b.thief))
}
