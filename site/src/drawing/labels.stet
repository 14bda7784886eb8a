// The hills' names, in ink and in pencil, with the places of those that have finished.
import ../layout
import ../rules/body { Pose }
import ../rules/hills { Hill }
import ../rules/standings { Standing, place_of }
import ../words { ordinal }
import ./camera { Camera }
import ./name { Name, Pen }
import ./projection { Spot }
import ./sheet { Sheet }

pub fn ink_name(pose: Pose, order: [Standing], pen: Pen, camera: Camera) -> Name {
  place = place_of(pose.hill, order)
  rosette: Text = if order[place - 1].finish is none { "" } else { "{ordinal(place)} " }
  Name.above(pose, pen, camera, rosette: rosette)
}

pub view Names(sheet: Sheet, selected: Hill?, on.select: Hill) {
  for name in sheet.names.filter(it => it.is_pencil).sorted_by(it => Int(it.hill)) key name.hill {
    <g class="pencil-name"><Lettering name={name}/></g>
  }
  for name in sheet.names.filter(it => not it.is_pencil).sorted_by(it => Int(it.hill))
      key name.hill {
    <g
      class="tag"
      class.large={layout.has_large_lettering}
      class.selected={selected == name.hill}
      role="presentation"
      on.click={on.select(name.hill)}
    >
      <Lettering name={name}/>
    </g>
  }
}

// The text is set at 10px and scaled. It's held to its length, so it fits its patch in any font.
view Lettering(name: Name) {
  scale = name.size / 10.0
  underline = name.patch.foot() - Spot { x: name.length / 2.0 }

  if name.is_moved {
    <path
      class="name-leader"
      style.--width="{0.08 * name.size}px"
      d="M{name.peak.text()}L{name.leader_end().text()}M{underline.text()}h{name.length.to_fixed(1)}"
    />
    <circle class="name-dot" cx={name.peak.x} cy={name.peak.y} r={0.16 * name.size}/>
  }
  <text
    class={if name.is_pencil { "pencil" } else { "lettering" }}
    transform="translate({name.baseline().text()}) scale({scale.to_fixed(3)})"
    textLength={(name.length / scale).to_fixed(1)}
    lengthAdjust="spacingAndGlyphs"
  >
    if not name.rosette.is_empty() { <tspan class="rosette">{name.rosette}</tspan> }
    {name.hill.title}
  </text>
}
