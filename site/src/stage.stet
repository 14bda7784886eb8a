// The model in its frame, with the date and the choice of view.
import ./clock
import ./drawing/model { Model }
import ./framing { Subject, ZoomingFrame }
import ./rules/season { long_date, post_height, post_shadow }
import ./survey

pub view Stage() {
  <section id="stage" class="stage">
    <ZoomingFrame>
      <Model on.select={survey.open_from_model(value)}/>
    </ZoomingFrame>
    <Almanac/>
    <div class="segmented views" role="group" aria-label="View">
      <ViewButton subject={:hills} label="The hills"/>
      <ViewButton subject={:whole_table} label="Whole table"/>
    </div>
  </section>
}

view ViewButton(subject: Subject, label: Str) {
  <button
    class="small"
    aria-pressed={framing.subject == subject}
    on.click={framing.choose(subject)}
  >
    {label}
  </button>
}

// The date, and a section through a post and its shadow.
view Almanac() {
  ratio = F64(post_shadow(clock.tick).length_squared()).sqrt() / F64(post_height)
  angle = 1.0.atan2(ratio)
  (sun_x, sun_y) = (24.0 * angle.cos(), -18.0 - 24.0 * angle.sin())

  <div class="almanac">
    <p class="date">{long_date(clock.tick)}</p>
    <svg viewBox="-116 -40 150 44" aria-hidden="true">
      <path class="shadow" d="M0 0V-18L{-18.0 * ratio} 0Z"/>
      <path class="section" d="M-116 0H34M0 0V-18L{sun_x} {sun_y}"/>
      <circle cx={sun_x} cy={sun_y} r="6"/>
    </svg>
    <p class="sun">
      "Sun {angle.to_degrees().to_fixed(0)}° · shadows {ratio.to_fixed(1)} × height"
    </p>
  </div>
}
