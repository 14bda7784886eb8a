// Who stole a hill's daylight, and when.
import ./hills { Hill }
import ./race { Race }
import ./season { Tick, last_tick, ticks_per_day }
import ./standings { standing_of }

// A hill at the tip of a shadow is caught and let go over and over. If the same thief is back
// within this many ticks, that counts as one theft.
const longest_respite = 3 * ticks_per_day

// `ticks` counts only the ticks that were spent in this thief's shadow.
pub data Theft { thief: Hill, key first: Tick, last: Tick, ticks: Int }

// The thief, if there was one, for each tick of a hill's race up to its finish.
pub fn record_of(hill: Hill, race: Race) -> List<Hill?> {
  end = standing_of(race, hill, last_tick).finish else last_tick
  List.filled_by(end, tick => race.thief(hill, tick))
}

// The thefts come in the order that they began.
pub fn thefts_in(record: [Hill?]) -> List<Theft> {
  require record.size <= last_tick
  claim every hill: Hill {
    charged_to(hill, result) == record.count(thief => thief == hill)
  }

  claim every theft in result { is_borne_out(theft, record) }

  var thefts = List<Theft>()
  for tick, entry in record {
    invariant every hill: Hill {
      charged_to(hill, thefts) == record[..tick].count(thief => thief == hill)
    }

    thief = entry else continue
    if thefts.find_last_where(it => it.thief == thief and tick - it.last <= longest_respite)
        is some(i) {
      thefts[i] = Theft { ..thefts[i], last: tick, ticks: thefts[i].ticks + 1 }
    } else {
      thefts.push(Theft { thief, first: tick, last: tick, ticks: 1 })
    }
  }

  thefts
}

spec fn is_borne_out(theft: Theft, record: [Hill?]) -> Bool {
  theft.first <= theft.last < record.size
    and record[theft.first] == theft.thief
    and record[theft.last] == theft.thief
}

spec fn charged_to(hill: Hill, thefts: [Theft]) -> Int {
  thefts.sum(theft => if theft.thief == hill { theft.ticks } else { 0 })
}

pub fn stolen_by(thief: Hill, thefts: [Theft]) -> Int {
  claim result == charged_to(thief, thefts)

  thefts.sum(theft => if theft.thief == thief { theft.ticks } else { 0 })
}

pub fn worst_thief(thefts: [Theft]) -> Hill? {
  thefts.max_by(theft => stolen_by(theft.thief, thefts))?.thief
}
