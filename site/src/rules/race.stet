// The whole autumn is worked out at once, from the routes alone. Showing a date is then only a
// lookup, so it can't matter how the date was reached.
import ./body { Pose }
import ./field { Field, may_follow }
import ./hills { Hill }
import ./route { Route }
import ./season { Tick, last_tick }
import ./tactics

pub type Race { pub readonly fields: List<Field> }
  claim @fields.size == last_tick + 1
  claim every tick, moment in @fields { moment.tick == tick }
  claim every tick in 0..last_tick { may_follow(@fields[tick], @fields[tick + 1]) }

pub fn usual_routes() -> List<Route> { Hill.all.map(Route.usual) }

pub fn run(routes: [Route]) -> Race {
  starters = Hill.all.map(hill => Pose { hill, at: route.start_of(hill) })
  var fields: List<Field> = [Field.of(0, starters) else panic("two hills start in one place")]
  for tick in 0..last_tick {
    now = fields[tick]
    next = now.after(now.poses.map(pose => tactics.move_for(pose, routes[Int(pose.hill)])))
    fields.push(next)
  }

  Race { fields }
}

pub fn Race.pose(self, hill: Hill, tick: Tick) -> Pose { @fields[tick].poses[Int(hill)] }

pub fn Race.thief(self, hill: Hill, tick: Tick) -> Hill? { @fields[tick].thieves[Int(hill)] }
