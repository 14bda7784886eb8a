// The houses on a hill's summit.
import ../rules/body { Pose, Solid }
import ../rules/field { Field }
import ../rules/point { Point, mm }
import ../rules/shadows { falling_on }
import ./projection { Spot, project }

pub view Village(pose: Pose, field: Field) {
  cast = falling_on(pose, field.poses, field.tick, pose.summit() + 5 * mm)

  for i, house in pose.village() key i {
    <House house={house} is_shaded={cast.any(it => it.covers(house.base))}/>
  }
}

// Only the south and west sides can be seen. They meet at the outline's first corner.
view House(house: Solid, is_shaded: Bool) {
  corners = house.outline.corners

  <path class="wall" class.unlit={is_shaded} d={wall(house, corners[0], corners[1])}/>
  <path class="wall unlit" d={wall(house, corners[3], corners[0])}/>
  <path class="roof" class.unlit={is_shaded} d={roof(house, corners[0], corners[1])}/>
  <path class="roof unlit" d={roof(house, corners[3], corners[0])}/>
}

fn eave(house: Solid, corner: Point) -> Spot {
  floor(house, corner) * 0.45 + project(house.top.plus(corner), house.high) * 0.55
}

fn floor(house: Solid, corner: Point) -> Spot { project(house.base.plus(corner), house.low) }

fn wall(house: Solid, left: Point, right: Point) -> Text {
  facet([floor(house, left), floor(house, right), eave(house, right), eave(house, left)])
}

fn roof(house: Solid, left: Point, right: Point) -> Text {
  facet([eave(house, left), eave(house, right), project(house.top, house.high)])
}

fn facet(corners: [Spot]) -> Text { "M{corners.map(Spot.text).join(" ")}Z" }
