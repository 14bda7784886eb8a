// The hills' names, which are drawn over everything else.
import ../rules/body { Pose }
import ../rules/contours
import ./camera { Camera }
import ./projection { project }

pub view NameTag(pose: Pose, camera: Camera, is_selected: Bool, ...g) {
  peak = project(pose.at.plus(contours.peak(pose.hill)), pose.height())

  <g
    class="tag"
    class.selected={is_selected}
    transform={camera.lettering_at(peak)}
    role="presentation"
    ...
  >
    <text class="lettering" y="-8">{pose.hill.title}</text>
  </g>
}
