// The referee. A hill may ask for any move, and this file decides what happens.
import ./body { Lift, Pose, full_frost, lowest_lift }
import ./hills { Hill }
import ./point { Point, mm }
import ./season { Tick, last_tick }
import ./shadows { thief_of }
import ./terrain

// This is far less than any hill's width, so no hill can hop over another between two ticks.
const longest_step = 3 * mm
const crank_rate = 150
const freezing_rate = 12
const thawing_rate = 4

// The hill takes the first of these steps that it has room for, and cranks towards this lift.
pub data Move { steps: List<Point> = [], lift: Lift = lowest_lift }

// All the hills at one tick, and who is taking each one's sunlight.
pub type Field {
  pub readonly tick: Tick,
  pub readonly poses: List<Pose>,
  pub readonly thieves: List<Hill?>,
}
  claim are_all_apart(@poses)
  claim are_all_on_table(@poses)
  claim @thieves.size == @poses.size
  claim every i, pose in @poses { @thieves[i] == thief_of(pose, @poses, @tick) }

spec fn all_fit(poses: [Pose]) -> Bool { are_all_apart(poses) and are_all_on_table(poses) }

spec fn are_all_on_table(poses: [Pose]) -> Bool {
  every pose in poses { terrain.is_on_table(pose.at, pose.hill.radius()) }
}

pub spec fn are_all_apart(poses: [Pose]) -> Bool {
  every i, a in poses {
    every j, b in poses { i == j or not overlap(a, b) }
  }
}

spec fn overlap(a: Pose, b: Pose) -> Bool {
  (south, east) = (a.at.south - b.at.south, a.at.east - b.at.east)
  reach = a.hill.radius() + b.hill.radius()
  south * south + east * east < reach * reach
}

// What the rules allow from one tick to the next. In a shadow, only a hill's frost may change.
pub spec fn may_follow(before: Field, after: Field) -> Bool {
  after.tick == before.tick + 1
    and after.poses.size == before.poses.size
    and every i, pose in before.poses { may_become(pose, after.poses[i], before.thieves[i]) }
}

spec fn may_become(before: Pose, after: Pose, thief: Hill?) -> Bool {
  is_short_step(before, after)
    and if thief is none {
      after.frost < before.frost or after.frost == 0
    } else {
      after == Pose { ..before, frost: after.frost }
        and (after.frost > before.frost or after.frost == full_frost)
    }
}

spec fn is_short_step(before: Pose, after: Pose) -> Bool {
  after.hill == before.hill
    and -300 <= after.at.south - before.at.south <= 300
    and -300 <= after.at.east - before.at.east <= 300
}

// The step would take this hill off the table, or into another where it stands or has just stepped.
pub spec fn is_barred(step: Point, index: Int, before: [Pose], after: [Pose]) -> Bool {
  moved = Pose { ..before[index], at: before[index].at.plus(step) }
  not terrain.is_on_table(moved.at, moved.hill.radius()) or any i, other in before {
    i != index and (overlap(moved, other) or overlap(moved, after[i]))
  }
}

// This is none if any two of the hills overlap, or if one hangs over the table's edge.
pub fn Field.of(tick: Tick, take poses: List<Pose>) -> Field? {
  claim (result is not none) == all_fit(old poses)
  claim if result is some(field) { field.tick == tick and field.poses == old poses }

  for i, pose in poses {
    if not terrain.is_on_table(pose.at, pose.hill.radius()) { return none }
    if not has_room(poses, i, pose.at) { return none }
  }

  surveyed(tick, poses)
}

fn surveyed(tick: Tick, take poses: List<Pose>) -> Field {
  proved require all_fit(poses)

  thieves = poses.map(pose => thief_of(pose, poses, tick))
  Field { tick, poses, thieves }
}

// If a hill would lose all its room to those that go before it, another hill goes first. Each is
// tried in turn, and if none will do, all the hills that are crowded out go before the rest.
pub fn Field.after(self, moves: [Move]) -> Field {
  require @tick < last_tick and moves.size == @poses.size
  claim may_follow(self, result)
  claim every i, move in moves {
    @thieves[i] is not none or is_granted(move, i, @poses, result.poses)
  }

  claim if every move in moves { tries_due_south(move) } { wait_only_behind_hills(self, result) }

  var is_early = List.filled(moves.size, true)
  var poses = @taking_turns(moves, is_early)
  for attempt in 1..2 * moves.size {
    invariant is_early.size == moves.size
    invariant poses.size == @poses.size and all_fit(poses)
    invariant every i, move in moves { @has_had_turn(i, move, poses) }

    is_crowded = List.filled_by(moves.size, i => @is_crowded_out(i, moves[i], poses))
    if not is_crowded.has(true) { break }
    is_early = List.filled_by(moves.size, i => {
      if attempt < moves.size { i >= attempt } else { is_early[i] or is_crowded[i] }
    })

    poses = @taking_turns(moves, is_early)
  }

  next = surveyed(@tick + 1, poses)
  proof due_south_is_barred_only_from_ahead(self, next, moves)
  next
}

pub spec fn tries_due_south(move: Move) -> Bool {
  (every step in move.steps { step.south > 0 })
    and any step in move.steps { step.east == 0 and step.south <= longest_step }
}

// Short of the finish, a hill waits in the sun only if another is further south, or is passing it.
pub spec fn wait_only_behind_hills(before: Field, after: Field) -> Bool {
  every i, pose in before.poses {
    is_waiting = before.thieves[i] is none and after.poses[i].at == pose.at
    if is_waiting and pose.at.south < terrain.finish_line {
      is_behind(pose.at, before.poses) or is_behind(pose.at, after.poses)
    }
  }
}

proof fn due_south_is_barred_only_from_ahead(before: Field, after: Field, moves: [Move]) {
  require may_follow(before, after) and moves.size == before.poses.size
  require every i, move in moves { before.has_had_turn(i, move, after.poses) }
  claim if every move in moves { tries_due_south(move) } { wait_only_behind_hills(before, after) }
}

// A hill that asks only to go south does so, unless every step that it asks for is barred.
spec fn is_granted(move: Move, index: Int, before: [Pose], after: [Pose]) -> Bool {
  if every step in move.steps { step.south > 0 } {
    after[index].at.south > before[index].at.south
      or (after[index].at == before[index].at
        and every step in move.steps { is_leap(step) or is_barred(step, index, before, after) })
  }
}

spec fn Field.has_had_turn(self, index: Int, move: Move, poses: [Pose]) -> Bool {
  may_become(@poses[index], poses[index], @thieves[index])
    and (@thieves[index] is not none or is_granted(move, index, @poses, poses))
}

fn Field.is_crowded_out(self, index: Int, move: Move, after: [Pose]) -> Bool {
  is_waiting = @thieves[index] is none and after[index].at == @poses[index].at
  is_waiting and move.steps.any(it => can_step(@poses, index, it))
}

// The hills move one at a time, so two of them can't step into the same gap. The early ones
// go in a first round, and the rest in a second.
fn Field.taking_turns(self, moves: [Move], is_early: [Bool]) -> List<Pose> {
  proved require moves.size == @poses.size and is_early.size == moves.size
  claim result.size == @poses.size and all_fit(result)
  claim every i, move in moves { @has_had_turn(i, move, result) }

  var poses = copy @poses
  for turn in 0..2 * moves.size {
    invariant poses.size == @poses.size and all_fit(poses)

    // The hills that have had their turn kept the rules, and the rest are as they were.
    invariant every i, move in moves {
      if (is_early[i] and i < turn) or i + moves.size < turn {
        @has_had_turn(i, move, poses)
      } else {
        poses[i] == @poses[i]
      }
    }

    i = if turn < moves.size { turn } else { turn - moves.size }
    if is_early[i] != (turn < moves.size) { continue }
    if @thieves[i] is none {
      walk(edit poses, i, moves[i], @poses)
    } else {
      poses[i].frost = min(poses[i].frost + freezing_rate, full_frost)
    }
  }

  poses
}

fn walk(edit poses: List<Pose>, index: Int, move: Move, at_first: [Pose]) {
  proved require 0 <= index < poses.size and all_fit(poses)
  claim poses.size == old poses.size and all_fit(poses)
  claim is_short_step(old poses[index], poses[index])
  claim every i, other in old poses { i == index or poses[i] == other }
  claim is_granted(move, index, old poses, poses)

  pose = poses[index]
  step = move.steps.first_where(it => can_step(poses, index, it))
    else shortened(move.steps.filter(it => can_step(at_first, index, it)), poses, index)
  poses[index] = Pose {
    hill: pose.hill,
    at: pose.at.plus(step),
    lift: move.lift.clamp(pose.lift - crank_rate, pose.lift + crank_rate),
    walked: pose.walked + step.length_squared().isqrt(),
    frost: max(pose.frost - thawing_rate, 0),
  }
}

// A hill that had room for these steps, until another got there first, takes what's left of it.
fn shortened(steps: [Point], poses: [Pose], index: Int) -> Point {
  require 0 <= index < poses.size
  claim result == Point {} or (result.south > 0 and can_step(poses, index, result))

  for parts in [2, 4, 8, 16, 32, 64] {
    for step in steps {
      part = step.scaled(1, parts)
      if part.south > 0 and can_step(poses, index, part) { return part }
    }
  }

  Point {}
}

fn is_leap(step: Point) -> Bool { max(step.south.abs(), step.east.abs()) > longest_step }

fn can_step(poses: [Pose], index: Int, step: Point) -> Bool {
  spot = poses[index].at.plus(step)
  not is_leap(step)
    and terrain.is_on_table(spot, poses[index].hill.radius())
    and has_room(poses, index, spot)
}

// Whether the hill at this index could stand at that spot without touching another.
pub fn has_room(poses: [Pose], index: Int, spot: Point) -> Bool {
  require 0 <= index < poses.size
  spec moved = Pose { ..poses[index], at: spot }
  claim result == every i, other in poses { i == index or not overlap(moved, other) }

  radius = poses[index].hill.radius()
  for i, other in poses {
    reach = radius + other.hill.radius()
    if i != index and spot.minus(other.at).length_squared() < reach * reach { return false }
  }

  true
}

// If this hill waits in the sun until the next tick, the nearest hill further south is blamed. A
// leader can only be stopped by a hill that's passing it, so its blame goes by the next tick.
pub fn Field.blocker(self, index: Int, next: Field) -> Hill? {
  require 0 <= index < @poses.size and next.poses.size == @poses.size
  spec at = @poses[index].at
  spec waits_in_sun = @thieves[index] is none and next.poses[index].at == at
  claim (result is not none)
    == (waits_in_sun and (is_behind(at, @poses) or is_behind(at, next.poses)))
  claim if result is some(hill) {
    if is_behind(at, @poses) {
      is_nearest_ahead(hill, at, @poses)
    } else {
      is_nearest_ahead(hill, at, next.poses)
    }
  }

  pose = @poses[index]
  if @thieves[index] is not none or next.poses[index].at != pose.at { return none }
  nearest_ahead(pose.at, @poses) else nearest_ahead(pose.at, next.poses)
}

pub spec fn is_behind(at: Point, poses: [Pose]) -> Bool {
  any other in poses { other.at.south > at.south }
}

// The hill is further south, and no other that is comes nearer. A tie goes by the starting order.
pub spec fn is_nearest_ahead(hill: Hill, at: Point, poses: [Pose]) -> Bool {
  any blamed in poses {
    blamed.hill == hill and blamed.at.south > at.south and every other in poses {
      other.at.south <= at.south
        or distance_to_edge(at, blamed) < distance_to_edge(at, other)
        or (distance_to_edge(at, blamed) == distance_to_edge(at, other)
          and Int(hill) <= Int(other.hill))
    }
  }
}

fn nearest_ahead(at: Point, poses: [Pose]) -> Hill? {
  claim (result is not none) == is_behind(at, poses)
  claim if result is some(hill) { is_nearest_ahead(hill, at, poses) }

  ahead = poses.filter(other => other.at.south > at.south)
  ahead.min_by(other => (distance_to_edge(at, other), Int(other.hill)))?.hill
}

// Distances are compared in this many parts of the usual unit. Of two hills whose middles are
// within 290 mm, one can't be nearer by less than a part, so rounding never makes a tie of a near
// thing.
const fineness = 10_000_000_000_000
const longest_line = terrain.table_length + terrain.table_width

fn distance_to_edge(from: Point, pose: Pose) -> Int {
  spec south = pose.at.south - from.south
  spec east = pose.at.east - from.east
  claim is_fine_root(result + fineness * pose.hill.radius(), south * south + east * east)

  fine_root(pose.at.minus(from).length_squared()) - fineness * pose.hill.radius()
}

spec fn is_fine_root(root: Int, number: Int) -> Bool {
  root >= 0 and root * root <= number * fineness * fineness < (root + 1) * (root + 1)
}

// The square root in those parts, rounded down. std's `isqrt` only goes as far as 64 bits.
fn fine_root(number: Int) -> Int {
  require 0 <= number < longest_line * longest_line
  claim is_fine_root(result, number)

  square = i128(number) * fineness * fineness
  var low = 0, high = longest_line * fineness
  while high - low > 1 {
    // The root lies from `low` up to `high`.
    invariant 0 <= low < high and low * low <= square < high * high

    middle = low + (high - low) / 2
    if i128(middle) * middle <= square { low = middle } else { high = middle }
  }

  low
}
