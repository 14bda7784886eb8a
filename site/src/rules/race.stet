// The whole autumn is worked out at once, from the routes alone. Showing a date is then only a
// lookup, so it can't matter how the date was reached.
import ./body { Pose }
import ./field { Field, is_barred, is_behind, is_nearest_ahead, may_follow, wait_only_behind_hills }
import ./hills { Hill, hill_count }
import ./point { Point }
import ./route { Route }
import ./season { Tick, last_tick }
import ./shadows { thief_of }
import ./tactics { Intent, Plan, steps_south }
import ./terrain { finish_line }

pub type Race { pub readonly fields: List<Field>, intents: List<List<Intent>> }
  claim @fields.size == last_tick + 1
  claim every tick, moment in @fields { moment.tick == tick }
  claim every moment in @fields { has_every_hill(moment.poses) }
  claim every pose in @fields[0].poses { pose.frost == 0 }
  claim every tick in 0..last_tick { may_follow(@fields[tick], @fields[tick + 1]) }
  claim every tick in 0..last_tick { all_press_on(@fields[tick], @fields[tick + 1]) }
  claim every tick in 0..last_tick { wait_only_behind_hills(@fields[tick], @fields[tick + 1]) }
  claim @intents.size == last_tick.ceil_div(tactics.attention_span)
  claim every round in @intents { round.size == hill_count }

// Each hill is there once, in the order of `Hill.all`, so it can be looked up by its number.
spec fn has_every_hill(poses: [Pose]) -> Bool {
  poses.size == hill_count and every i, pose in poses { Int(pose.hill) == i }
}

// A sunlit hill gains ground to the south, so it can never come back to a place that it has left.
// It may wait only if it's hemmed in.
spec fn all_press_on(before: Field, after: Field) -> Bool {
  every i, pose in before.poses {
    before.thieves[i] is not none
      or after.poses[i].at.south > pose.at.south
      or (after.poses[i].at == pose.at
        and every step in steps_south(pose) { is_barred(step, i, before.poses, after.poses) })
  }
}

pub fn usual_routes() -> List<Route> { Hill.all.map(Route.usual) }

pub fn run(routes: [Route]) -> Race {
  starters = Hill.all.map(hill => Pose { hill, at: route.start_of(hill) })
  var fields: List<Field> = [Field.of(0, starters) else panic("two hills start in one place")]
  var plans = List<Plan>(), intents = List<List<Intent>>()
  for tick in 0..last_tick {
    invariant fields.size == tick + 1
    invariant every i, moment in fields { moment.tick == i }
    invariant every moment in fields { has_every_hill(moment.poses) }
    invariant every pose in fields[0].poses { pose.frost == 0 }
    invariant intents.size == tick.ceil_div(tactics.attention_span)
    invariant every round in intents { round.size == hill_count }

    // So far, no hill has moved when it mayn't, or stood when it should have walked.
    invariant every i in 0..tick { may_follow(fields[i], fields[i + 1]) }
    invariant every i in 0..tick { all_press_on(fields[i], fields[i + 1]) }
    invariant every i in 0..tick { wait_only_behind_hills(fields[i], fields[i + 1]) }

    now = fields[tick]
    if tick % tactics.attention_span == 0 {
      plans = now.poses.map(pose => tactics.plan_for(pose, routes[Int(pose.hill)], now))
      intents.push(plans.map(plan => plan.intent))
    }

    next = following(now, plans)
    for i, pose in now.poses { plans[i].remember(next.poses[i].at.minus(pose.at)) }

    fields.push(next)
  }

  Race { fields, intents }
}

// Every hill asks for its three steps south, whatever its plan, and the referee grants what it can.
fn following(now: Field, plans: [Plan]) -> Field {
  claim may_follow(now, result)
    and all_press_on(now, result)
    and wait_only_behind_hills(now, result)

  now.after(now.poses.map(pose => tactics.move_for(pose, plans[Int(pose.hill)], now)))
}

pub fn Race.pose(self, hill: Hill, tick: Tick) -> Pose {
  claim never panics
  claim result.hill == hill

  @fields[tick].poses[Int(hill)]
}

// The places that a hill has been, up to this tick. It only turns when it changes its plan or meets
// a neighbor, so one place for every few ticks is enough.
pub fn Race.track(self, hill: Hill, until: Tick) -> List<Point> {
  List.filled_by(until.ceil_div(6) + 1, i => @pose(hill, min(6 * i, until)).at)
}

// The last tick has no move of its own, so it shows the plan that led up to it.
pub fn Race.intent(self, hill: Hill, tick: Tick) -> Intent {
  claim never panics

  @intents[min(tick, last_tick - 1) / tactics.attention_span][Int(hill)]
}

pub fn Race.thief(self, hill: Hill, tick: Tick) -> Hill? {
  claim never panics
  claim result == thief_of(@pose(hill, tick), @fields[tick].poses, tick)

  @fields[tick].thieves[Int(hill)]
}

pub fn Race.blocker(self, hill: Hill, tick: Tick) -> Hill? {
  require tick < last_tick
  spec at = @pose(hill, tick).at
  spec waits_in_sun = @thief(hill, tick) is none and @pose(hill, tick + 1).at == at

  // Short of the finish, the table's edge alone can't stop a hill, so there's always one to blame.
  claim if at.south < finish_line { (result is not none) == waits_in_sun }
  claim if result is some(rival) {
    waits_in_sun and rival != hill and @pose(rival, tick + 1).at.south > at.south
  }

  claim if result is some(rival) {
    measured_at = if is_behind(at, @fields[tick].poses) { tick } else { tick + 1 }
    is_nearest_ahead(rival, at, @fields[measured_at].poses)
  }

  @fields[tick].blocker(Int(hill), @fields[tick + 1])
}
