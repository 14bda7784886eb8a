// What the hills try to do. Each always asks for a way south, and field.stet judges every move.
import ./body { Pose, full_frost, highest_lift, lowest_lift }
import ./field { Field, Move, has_room, tries_due_south }
import ./hills { Hill }
import ./point { Point, mm }
import ./route { Route }
import ./season { Tick, post_shadow, throw, ticks_per_day }
import ./shadows { thief_of }
import ./terrain

// A hill keeps to a plan for this many ticks, so a shadow can take it by surprise.
pub const attention_span = 12

pub type Intent = march | swerve(rival: Hill) | peer(rival: Hill) | spite(cousin: Hill)

pub data Plan {
  intent: Intent,
  heading: Point,
  detours: List<Point>,
  has_gone_east: Bool = false,
  has_gone_west: Bool = false,
}

// The detours are for getting round a neighbor, and the nearest to the heading comes first.
fn Plan.new(intent: Intent, heading: Point) -> Plan {
  detours = bearings.sorted_by(it => -(it.south * heading.south + it.east * heading.east))
  Plan { intent, heading, detours }
}

pub fn Plan.remember(edit self, step: Point) {
  if step.east > 0 { @has_gone_east = true }
  if step.east < 0 { @has_gone_west = true }
}

// Every step gains ground. Once a hill has gone to one side, it keeps within 45° of south on the
// other until its next plan, or it would shuffle to and fro in a narrow gap.
fn Plan.allows(self, step: Point) -> Bool {
  is_going_back = if step.east > 0 { @has_gone_west } else { @has_gone_east }
  step.south > 0 and not (is_going_back and step.east.abs() > step.south)
}

pub fn plan_for(pose: Pose, route: Route, field: Field) -> Plan {
  heading = route.heading_from(pose.at)
  march = Plan(:march, heading)
  if pose.at.south >= terrain.finish_line { return march }

  // A hill can't so much as turn a crank once it's in a shadow, so it has to look ahead.
  rival = thief_ahead(Pose { ..pose, lift: lowest_lift }, heading, field) else {
    return spite(pose, field) else march
  }

  peer = Plan(:peer(rival), heading)
  if pose.hill.temper == :nosy and can_see_over(pose, heading, field) { return peer }
  swerve(pose, heading, rival, field) else if pose.hill.temper == :nimble { march } else { peer }
}

fn thief_ahead(pose: Pose, heading: Point, field: Field) -> Hill? {
  for distance in [14 * mm, 40 * mm] {
    ahead = Pose { ..pose, at: pose.at.plus(heading.with_length(distance)) }
    if thief_of(ahead, field.poses, field.tick) is some(thief) { return thief }
  }

  none
}

fn can_see_over(pose: Pose, heading: Point, field: Field) -> Bool {
  thief_ahead(Pose { ..pose, lift: highest_lift }, heading, field) is none
}

// The smallest turn that leads into the light, and not into a neighbor.
fn swerve(pose: Pose, heading: Point, rival: Hill, field: Field) -> Plan? {
  turns = [5, -5, 12, -12, 35, -35].map(veer => veered(heading, veer))
  index = try field.poses.find(pose)
  clear = try turns.first_where(turn => {
    turn.south > 0
      and has_room(field.poses, index, pose.at.plus(turn.with_length(14 * mm)))
      and thief_ahead(pose, turn, field) is none
  })

  Plan(:swerve(rival), clear)
}

// A spiteful hill sidles across until its shadow lies on a cousin's sundial.
fn spite(pose: Pose, field: Field) -> Plan? {
  if not is_in_a_mood(pose.hill, field.tick) { return none }

  cousin = try field.poses.filter(it => is_tempting(it, pose, field.tick)).max_by(it => it.at.south)
  sidestep = miss(pose, cousin, field.tick).clamp(-40 * mm, 40 * mm)
  heading = Point { south: 15 * mm, east: sidestep }
  if thief_ahead(pose, heading, field) is not none { return none }
  Plan(:spite(cousin.hill), heading)
}

// A mood lasts for nine days in every three weeks, and each hill's comes at a different time.
fn is_in_a_mood(hill: Hill, tick: Tick) -> Bool {
  hill.temper == :spiteful and (tick / ticks_per_day + 5 * Int(hill)) % 21 < 9
}

fn is_tempting(other: Pose, pose: Pose, tick: Tick) -> Bool {
  reach = -throw(tick, pose.height() - other.card_top(0)).south
  other.hill.is_cousin_of(pose.hill)
    and 40 * mm < pose.at.south - other.dial().south < reach
    and miss(pose, other, tick).abs() < 170 * mm
}

// How far east of the middle of this hill's shadow the other's sundial is.
fn miss(pose: Pose, other: Pose, tick: Tick) -> Int {
  (gap, shadow) = (other.dial().minus(pose.at), post_shadow(tick))
  gap.east - shadow.east * gap.south / shadow.south
}

pub fn move_for(pose: Pose, plan: Plan, field: Field) -> Move {
  claim every step in result.steps { step.south > 0 }
  claim every step in steps_south(pose) { result.steps.has(step) }
  claim tries_due_south(result)

  // A hill that has caught its cousin slows down to enjoy it, even if a nearer one gets the blame.
  is_gloating = plan.intent is :spite(cousin)
    and thief_of(field.poses[Int(cousin)], [pose], field.tick) is not none
  speed = if is_gloating { speed_of(pose) / 2 } else { speed_of(pose) }
  lift = if plan.intent is :peer(_) { highest_lift } else { lowest_lift }
  var steps = plan.detours.map(it => it.scaled(speed, 10_000))
  steps.insert(0, plan.heading.with_length(speed))
  steps.retain(step => plan.allows(step))

  // Whatever its plan, a hill would sooner go south than stand still.
  steps.append(steps_south(pose))
  Move { steps, lift }
}

// Long stilts, frost and water each take their share of a hill's pace.
pub fn speed_of(pose: Pose) -> Int {
  claim 2 <= result <= 3 * mm

  stilts = 100 - 45 * (pose.lift - lowest_lift) / (highest_lift - lowest_lift)
  frost = 100 - 85 * pose.frost / full_frost
  footing = if terrain.is_water(pose.at) { 55 } else { 100 }
  pose.hill.pace * stilts * frost * footing / 1_000_000
}

// Due south, and every 15° to either side that still leads south. With coarser turns, a hill would
// bounce off a neighbor and back, in place of following its edge.
const bearings: List<Point> = [
  Point { south: 10_000, east: 0 },
  Point { south: 9659, east: 2588 },
  Point { south: 9659, east: -2588 },
  Point { south: 8660, east: 5000 },
  Point { south: 8660, east: -5000 },
  Point { south: 7071, east: 7071 },
  Point { south: 7071, east: -7071 },
  Point { south: 5000, east: 8660 },
  Point { south: 5000, east: -8660 },
  Point { south: 2588, east: 9659 },
  Point { south: 2588, east: -9659 },
]

// A hill's whole step due south, south-east and south-west.
pub fn steps_south(pose: Pose) -> List<Point> {
  claim result.size == 3 and result[0] == Point { south: speed_of(pose) }
  claim result[1].south == result[1].east == result[2].south == -result[2].east

  // Rounding takes less than two hundredths of a millimeter off a slanting step.
  claim every step in result {
    step.south > 0 and (speed_of(pose) - 2).pow(2) < step.length_squared() <= speed_of(pose).pow(2)
  }

  speed = speed_of(pose)
  side = speed * 7071 / 10_000
  [Point { south: speed }, Point { south: side, east: side }, Point { south: side, east: -side }]
}

// The heading, turned to go `veer` to the east for every 10 that it goes forward.
fn veered(heading: Point, veer: Int) -> Point {
  heading.plus(Point { south: -heading.east, east: heading.south }.scaled(veer, 10))
}
