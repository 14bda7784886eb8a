// The houses on a hill's summit.
import ../rules/body { Pose, Solid }
import ../rules/point { Point }
import ./projection { Spot, project }

pub view Village(pose: Pose) {
  for i, house in pose.village() key i { <House house={house}/> }
}

// Only the south and west sides can be seen. They meet at the outline's first corner.
view House(house: Solid) {
  corners = house.outline.corners

  <path class="wall" d={wall(house, corners[0], corners[1])}/>
  <path class="wall west" d={wall(house, corners[3], corners[0])}/>
  <path class="roof" d={roof(house, corners[0], corners[1])}/>
  <path class="roof west" d={roof(house, corners[3], corners[0])}/>
}

fn eave(house: Solid, corner: Point) -> Spot {
  floor(house, corner) * 0.45 + project(house.top.plus(corner), house.high) * 0.55
}

fn floor(house: Solid, corner: Point) -> Spot { project(house.base.plus(corner), house.low) }

fn wall(house: Solid, left: Point, right: Point) -> Text {
  facet([floor(house, left), floor(house, right), eave(house, right), eave(house, left)])
}

fn roof(house: Solid, left: Point, right: Point) -> Text {
  facet([eave(house, left), eave(house, right), project(house.top, house.high)])
}

fn facet(corners: [Spot]) -> Text { "M{corners.map(Spot.text).join(" ")}Z" }
