// One hill, drawn from its feet up.
import ../rules/body { Pose, Solid, card_thickness, full_frost, lowest_lift }
import ../rules/contours
import ../rules/field { Field }
import ../rules/hills { hill_count }
import ../rules/outline { is_leading }
import ../rules/point { Point, mm }
import ../rules/season { post_shadow }
import ../rules/shadows { Shadow }
import ./projection { Spot, drop, polygon, project, surface }
import ./village { Village }

const card_drop = drop(card_thickness)

pub view Figure(pose: Pose, field: Field, ...g) {
  <g
    class="hill family-{pose.hill.family.name} hill-{pose.hill.name}"
    class.stalled={field.thieves[Int(pose.hill)] is not none}
    style.--frost="{pose.frost * 92 / full_frost}%"
    role="presentation"
    ...
  >
    for i, stilt in pose.stilts() key i { <Stilt stilt={stilt}/> }
    <Crank pose={pose}/>
    if pose.frost > 0 {
      <path class="icicles" transform={surface(pose.lift, pose.at)} d={icicles(pose)}/>
    }
    for level in 0..pose.hill.cards { <Card pose={pose} level={level} field={field}/> }
    <Village pose={pose}/>
  </g>
}

// A stilt is a dowel that slides out of a sleeve.
view Stilt(stilt: Solid) {
  (foot, hip) = (project(stilt.base, stilt.low), project(stilt.top, stilt.high))
  cuff = foot + (hip - foot) * (0.85 * F64(lowest_lift) / F64(stilt.high))

  <path class="dowel" d="M{hip.text()}L{cuff.text()}"/>
  <path class="sleeve" d="M{cuff.text()}L{foot.text()}"/>
}

// The wheel turns as the stilts are wound out.
view Crank(pose: Pose) {
  hub = project(
    pose.at.plus(card_drop.with_length(pose.hill.radius() * 8 / 10)),
    pose.lift - 8 * mm,
  )

  <g class="crank" transform="translate({hub.text()}) rotate({pose.lift / 8})">
    <circle r="6"/>
    <path d="M-6 0H10V3M0-6V6"/>
  </g>
}

view Card(pose: Pose, level: Int, field: Field) {
  shape = polygon(contours.card(pose.hill, level).corners)
  height = pose.card_top(level)
  from_rivals = shadows.falling_on(pose, field.poses, field.tick, height)
  own = shadows.cast_by(pose, field.tick, height)
  number = level * hill_count + Int(pose.hill)

  <g transform={surface(height, pose.at)}>
    <clipPath id="card-{number}"><path d={shape}/></clipPath>
    <path class="cut-edge" d={polygon(contours.card(pose.hill, level).swept(Point {}, card_drop))}/>
    <path class="shadow" d={unlit_edges(pose, level, field)}/>
    <path class="face" d={shape}/>
    if level == 0 { <Dial at={pose.dial().minus(pose.at)}/> }
    <path
      class="shadow"
      class.on-terrace={level == 0}
      clip-path="url(#card-{number})"
      d={shadow_path(from_rivals + own, pose.at)}
    />
  </g>
}

view Dial(at: Point) {
  <circle class="dial-rays" cx={at.south} cy={at.east} r={850}/>
  <circle class="dial" cx={at.south} cy={at.east} r={550}/>
}

pub fn shadow_path(cast: [Shadow], origin: Point = Point {}) -> Text {
  cast.map(shadow => polygon(shadow.polygon(), origin)).join("")
}

// The stretches of a card's rim that face the viewer.
fn visible_edges(pose: Pose, level: Int) -> List<(Point, Point)> {
  corners = contours.card(pose.hill, level).corners
  edges = List.filled_by(corners.size, i => (corners[i], corners[(i + 1) % corners.size]))
  edges.filter(((from, to)) => is_leading(from, to, card_drop))
}

// A stretch of the rim is dark if it faces away from the sun, or if its middle is in a shadow.
fn unlit_edges(pose: Pose, level: Int, field: Field) -> Text {
  cast =
    shadows.falling_on(pose, field.poses, field.tick, pose.card_top(level) - card_thickness / 2)
  var path = ""
  for (from, to) in visible_edges(pose, level) {
    middle = pose.at.plus(from.plus(to).scaled(1, 2))
    if is_leading(from, to, post_shadow(field.tick)) or cast.any(it => it.covers(middle)) {
      path.add(polygon([from, to, to.plus(card_drop), from.plus(card_drop)]))
    }
  }

  path
}

fn icicles(pose: Pose) -> Text {
  var path = ""
  for i, (from, to) in visible_edges(pose, 0) {
    along = to.minus(from)
    tip = from.plus(along.scaled(1, 4)).plus(drop((7 + i * 5 % 9) * mm * pose.frost / full_frost))
    path.add(polygon([from, from.plus(along.scaled(1, 2)), tip]))
  }

  path
}
