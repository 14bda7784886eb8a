// Who stole a hill's daylight, and when.
import ./hills { Hill }
import ./race { Race }
import ./season { Tick, last_tick, ticks_per_day }

// A hill at the tip of a shadow is caught and let go over and over. If the same thief is back
// within this many ticks, that counts as one theft.
const longest_respite = 3 * ticks_per_day

// `ticks` counts only the ticks that were spent in this thief's shadow.
pub data Theft { thief: Hill, key first: Tick, last: Tick, ticks: Int }

// Whether this theft counts a tick at which the hill's thief is `thief`. Its dates may also span
// ticks of sun, and other thieves' ticks.
pub fn Theft.counts(self, tick: Tick, thief: Hill?) -> Bool {
  thief == @thief and @first <= tick <= @last
}

// The thief, if there was one, for each tick of the autumn. A finisher can still be robbed.
pub fn record_of(hill: Hill, race: Race) -> List<Hill?> {
  claim result.size == last_tick
  claim every tick, thief in result { thief == race.thief(hill, tick) }

  // Whenever frost can be seen to gather on the hill, the record has someone to blame.
  claim every tick in 0..last_tick {
    if race.pose(hill, tick + 1).frost > race.pose(hill, tick).frost {
      tick < result.size and result[tick] is not none
    }
  }

  List.filled_by(last_tick, tick => race.thief(hill, tick))
}

// The hill whose shadow is plum. It goes by the date, and not by which theft was pressed, so that
// a date looks the same however it's reached.
pub fn plum_thief(selected: Hill?, race: Race, tick: Tick) -> Hill? {
  claim if selected is some(hill) { result == race.thief(hill, tick) } else { result is none }

  race.thief(try selected, tick)
}

// The thefts come in the order that they began.
pub fn thefts_in(record: [Hill?]) -> List<Theft> {
  require record.size <= last_tick
  claim every hill: Hill {
    charged_to(hill, result) == record.count(thief => thief == hill)
  }

  claim every theft in result { is_borne_out(theft, record) }
  claim every theft in result { theft.ticks == ticks_within(theft, record, theft.last + 1) }
  claim are_in_order_and_apart(result)

  // No stolen tick falls outside the dates that are listed for its thief.
  claim every tick, thief in record {
    thief is none
      or any theft in result { theft.thief == thief and theft.first <= tick <= theft.last }
  }

  var thefts = List<Theft>()
  for tick, entry in record {
    invariant every hill: Hill {
      charged_to(hill, thefts) == record[..tick].count(thief => thief == hill)
    }

    invariant every theft in thefts { theft.first <= theft.last < tick }
    invariant are_in_order_and_apart(thefts)

    // A theft that may still go on has counted all of its thief's ticks so far.
    invariant every theft in thefts {
      tick - theft.last > longest_respite or theft.ticks == ticks_within(theft, record, tick)
    }

    thief = entry else continue
    if thefts.find_last_where(it => it.thief == thief and tick - it.last <= longest_respite)
        is some(i) {
      thefts[i] = Theft { ..thefts[i], last: tick, ticks: thefts[i].ticks + 1 }
    } else {
      thefts.push(Theft { thief, first: tick, last: tick, ticks: 1 })
    }
  }

  thefts
}

spec fn is_borne_out(theft: Theft, record: [Hill?]) -> Bool {
  theft.first <= theft.last < record.size
    and record[theft.first] == theft.thief
    and record[theft.last] == theft.thief
}

// How many ticks the record gives to this thief, from the start of the theft until `end`.
spec fn ticks_within(theft: Theft, record: [Hill?], end: Int) -> Int {
  require theft.first <= end <= record.size

  record[theft.first..end].count(thief => thief == theft.thief)
}

// Two thefts by one thief have more than a respite between them.
spec fn are_in_order_and_apart(thefts: [Theft]) -> Bool {
  every i, later in thefts {
    every j in 0..i {
      thefts[j].first < later.first
        and (thefts[j].thief != later.thief or later.first - thefts[j].last > longest_respite)
    }
  }
}

spec fn charged_to(hill: Hill, thefts: [Theft]) -> Int {
  thefts.sum(theft => if theft.thief == hill { theft.ticks } else { 0 })
}

pub fn stolen_by(thief: Hill, thefts: [Theft]) -> Int {
  claim result == charged_to(thief, thefts)

  thefts.sum(theft => if theft.thief == thief { theft.ticks } else { 0 })
}

pub fn worst_thief(thefts: [Theft]) -> Hill? {
  claim (result is none) == thefts.is_empty()
  claim if result is some(worst) {
    every theft in thefts { charged_to(theft.thief, thefts) <= charged_to(worst, thefts) }
  }

  thefts.max_by(theft => stolen_by(theft.thief, thefts))?.thief
}
