// One hill, drawn from its feet up.
import ../rules/body { Pose, Solid, card_thickness, full_frost, lowest_lift }
import ../rules/contours
import ../rules/field { Field }
import ../rules/hills { Hill, hill_count }
import ../rules/outline { Outline, is_leading }
import ../rules/point { Point, mm }
import ../rules/season { Tick, post_shadow }
import ../rules/shadows { Shadow }
import ./patch { Patch }
import ./projection { Spot, drop, polygon, project, surface }
import ./shade { Plum, shadow_path }
import ./village { Village }

const card_drop = drop(card_thickness)
const dial_radius = 550

// The path data for a card's face and its cut edge, and the stretches of its rim that can be seen.
data Cutout { face: Text, edge: Text, rim: List<(Point, Point)> }

const cutouts: List<List<Cutout>> = Hill.all.map(hill => {
  List.filled_by(hill.cards, level => cutout_of(contours.card(hill, level)))
})

fn cutout_of(card: Outline) -> Cutout {
  corners = card.corners
  rim = List.filled_by(corners.size, i => (corners[i], corners[(i + 1) % corners.size]))
  Cutout {
    face: polygon(corners),
    edge: polygon(card.swept(Point {}, card_drop)),
    rim: rim.filter(((from, to)) => is_leading(from, to, card_drop)),
  }
}

pub view Figure(pose: Pose, field: Field, thief: Hill?, ...g) {
  <g
    class="hill family-{pose.hill.family.name} hill-{pose.hill.name}"
    class.stalled={field.thieves[Int(pose.hill)] is not none}
    style.--frost="{pose.frost * 92 / full_frost}%"
    role="presentation"
    ...
  >
    for i, stilt in pose.stilts() key i { <Stilt stilt={stilt}/> }
    <Crank pose={pose}/>
    if pose.frost > 0 {
      <path class="icicles" transform={surface(pose.lift, pose.at)} d={icicles(pose)}/>
    }
    for level in 0..pose.hill.cards {
      <Card pose={pose} level={level} field={field} thief={thief}/>
    }
    <Village pose={pose} field={field}/>
  </g>
}

// Roughly what a hill's cards cover: a broad patch for the lower ones, and a narrow one for the
// rest.
pub fn bulk_of(pose: Pose) -> List<Patch> {
  (base, radius) = (project(pose.at, pose.card_top(0)), F64(pose.hill.girth))
  top = project(pose.at.plus(contours.peak(pose.hill)), pose.height())
  [
    Patch.between(base - Spot { x: 0.9, y: 0.5 } * radius, base + Spot { x: 0.9, y: 0.6 } * radius),
    Patch.between(top - Spot { x: 0.4 * radius }, Spot { x: top.x + 0.4 * radius, y: base.y }),
  ]
}

// A stilt is a dowel that slides out of a sleeve.
view Stilt(stilt: Solid) {
  (foot, hip) = (project(stilt.base, stilt.low), project(stilt.top, stilt.high))
  cuff = foot + (hip - foot) * (0.85 * F64(lowest_lift) / F64(stilt.high))

  <path class="dowel" d="M{hip.text()}L{cuff.text()}"/>
  <path class="sleeve" d="M{cuff.text()}L{foot.text()}"/>
}

// The wheel turns as the stilts are wound out.
view Crank(pose: Pose) {
  hub = project(
    pose.at.plus(card_drop.with_length(pose.hill.radius() * 8 / 10)),
    pose.lift - 8 * mm,
  )

  <g class="crank" transform="translate({hub.text()}) rotate({pose.lift / 8})">
    <circle r="6"/>
    <path d="M-6 0H10V3M0-6V6"/>
  </g>
}

view Card(pose: Pose, level: Int, field: Field, thief: Hill?) {
  cutout = cutouts[Int(pose.hill)][level]
  height = pose.card_top(level)
  from_rivals = shadows.falling_on(pose, field.poses, field.tick, height)
  plum = shadows.share_of(thief, from_rivals)
  number = level * hill_count + Int(pose.hill)

  <g transform={surface(height, pose.at)}>
    <clipPath id="card-{number}"><path d={cutout.face}/></clipPath>
    <path class="cut-edge" d={cutout.edge}/>
    <path class="shadow" d={unlit_edges(pose, level, field)}/>
    <path class="face" d={cutout.face}/>
    if level == 0 { <Dial at={pose.dial().minus(pose.at)}/> }
    <g class="shade" clip-path="url(#card-{number})">
      <path
        class="shadow"
        class.on-terrace={level == 0}
        d={shadow_path(from_rivals + own_shadows(pose, level, field.tick), pose.at)}
      />
      <Plum cast={plum} origin={pose.at}/>
    </g>
    // The thief's shadow is dark enough to bury a sundial.
    if level == 0 and plum.any(it => it.covers(pose.dial())) {
      <DialRim at={pose.dial().minus(pose.at)}/>
    }
  </g>
}

// A terrace is narrow, so the shadows of the next two cards hide those of the higher ones. Leaving
// those out halves what has to be drawn. No hill's own shadow ever reaches its sundial.
fn own_shadows(pose: Pose, level: Int, tick: Tick) -> List<Shadow> {
  var cast = shadows.cast_by(pose, tick, pose.card_top(level))
  if level < pose.hill.cards - 2 { cast.truncate(2) }
  cast
}

view Dial(at: Point) {
  <circle class="dial-rays" cx={at.south} cy={at.east} r={850}/>
  <circle class="dial" cx={at.south} cy={at.east} r={dial_radius}/>
  <circle class="gnomon" cx={at.south} cy={at.east} r={130}/>
}

view DialRim(at: Point) {
  <circle class="dial-rim" cx={at.south} cy={at.east} r={dial_radius}/>
}

// A stretch of the rim is dark if it faces away from the sun, or if its middle is in a shadow.
fn unlit_edges(pose: Pose, level: Int, field: Field) -> Text {
  cast =
    shadows.falling_on(pose, field.poses, field.tick, pose.card_top(level) - card_thickness / 2)
  var path = ""
  for (from, to) in cutouts[Int(pose.hill)][level].rim {
    middle = pose.at.plus(from.plus(to).scaled(1, 2))
    if is_leading(from, to, post_shadow(field.tick)) or cast.any(it => it.covers(middle)) {
      path.add(polygon([from, to, to.plus(card_drop), from.plus(card_drop)]))
    }
  }

  path
}

fn icicles(pose: Pose) -> Text {
  var path = ""
  for i, (from, to) in cutouts[Int(pose.hill)][0].rim {
    along = to.minus(from)
    tip = from.plus(along.scaled(1, 4)).plus(drop((7 + i * 5 % 9) * mm * pose.frost / full_frost))
    path.add(polygon([from, from.plus(along.scaled(1, 2)), tip]))
  }

  path
}
