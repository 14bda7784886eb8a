// The hills' names, with the places of those that have finished.
import ../rules/body { Pose }
import ../rules/contours
import ../rules/standings { Standing, place_of }
import ../words { ordinal }
import ./camera { Camera }
import ./projection { project }

pub view NameTag(pose: Pose, order: [Standing], camera: Camera, is_selected: Bool, ...g) {
  peak = project(pose.at.plus(contours.peak(pose.hill)), pose.height())
  place = place_of(pose.hill, order)

  <g
    class="tag"
    class.selected={is_selected}
    transform={camera.name_at(peak)}
    role="presentation"
    ...
  >
    <text class="lettering" y="-8">
      if order[place - 1].finish is not none { <tspan class="rosette">"{ordinal(place)} "</tspan> }
      {pose.hill.title}
    </text>
  </g>
}
