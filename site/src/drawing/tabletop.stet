// The white table, with what's engraved on it.
import ../rules/point { Point, at_mm, mm }
import ../rules/terrain { Mere, finish_line, table_length, table_width }
import ./projection { drop, line, polygon, surface }

const north_west = Point {}
const south_west = Point { south: table_length }
const south_east = Point { south: table_length, east: table_width }
const north_east = Point { east: table_width }
const start_line = 520 * mm

// The children are drawn flat on the table, and are cut off at its edges.
pub view OnTable(children: view()) {
  <g transform={surface(0)} clip-path="url(#tabletop)">children()</g>
}

pub view Tabletop() {
  top = polygon([north_west, south_west, south_east, north_east])

  <g transform={surface(0)}>
    <clipPath id="tabletop"><path d={top}/></clipPath>
    <path class="west-edge" d={edge(north_west, south_west)}/>
    <path class="south-edge" d={edge(south_west, south_east)}/>
    <path class="table" d={top}/>
    <g clip-path="url(#tabletop)">
      <path class="grid" d={survey_crosses()}/>
      for mere in terrain.meres key mere.name { <Water mere={mere}/> }
      <Marker south={start_line} label="START"/>
      <Marker south={finish_line} label="FINISH"/>
      <path class="checkers" d={checkers()}/>
    </g>
    <Compass/>
  </g>
}

fn edge(from: Point, to: Point) -> Text {
  down = drop(34 * mm)
  polygon([from, to, to.plus(down), from.plus(down)])
}

fn survey_crosses() -> Text {
  var path = ""
  for south in 100 * mm..table_length by 100 * mm {
    for east in 100 * mm..table_width by 100 * mm {
      path.add("M{south - 400},{east}h800m-400,-400v800")
    }
  }

  path
}

fn checkers() -> Text {
  side = 12 * mm
  List
    .filled_by(
      table_width / side,
      i => "M{finish_line + i % 2 * side},{i * side}h{side}v{side}h{-side}Z",
    )
    .join("")
}

// A mere is a sheet of blue acetate, with contours scored in it and in the ground around it.
view Water(mere: Mere) {
  <g transform="translate({mere.middle.south} {mere.middle.east})">
    <path class="water" d={polygon(mere.shore.corners)}/>
    for percent in [45, 74, 118, 140, 168] {
      <path class="contour" d={polygon(mere.shore.corners.map(it => it.scaled(percent, 100)))}/>
    }
    <text class="mere-name" transform="scale({mm} {-mm})" y="6">{mere.name}</text>
  </g>
}

view Marker(south: Int, label: Str) {
  <path class="marker" d={line([Point { south }, Point { south, east: table_width }])}/>
  <text class="engraved" transform="translate({south + 34 * mm} {16 * mm}) scale({mm} {-mm})">
    {label}
  </text>
}

view Compass() {
  middle = at_mm(1640, 970)

  <g transform="translate({middle.south} {middle.east}) scale({mm} {-mm})">
    <circle class="marker" r="34"/>
    <path class="checkers" d="M62,0L-40,-16L-22,0L-40,16Z"/>
    <text class="engraved" x="72" y="10">"SOUTH"</text>
  </g>
}
