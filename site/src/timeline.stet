// The ruler along the bottom, on which the date is dragged.
import icons { Icon }
import ./clock
import ./rules/daylight { record_of }
import ./rules/hills { Hill }
import ./rules/season { Month, last_tick, long_date, ticks_per_day }
import ./studio

pub view Timeline() {
  <footer class="timeline">
    <button class="primary play" on.click={clock.play_or_pause()}>
      if clock.is_playing {
        <Icon name={icons.pause}/>
        "Pause"
      } else {
        <Icon name={icons.play}/>
        if clock.tick == last_tick { "Replay" } else { "Play" }
      }
    </button>
    <div class="ruler">
      <div class="scale" aria-hidden="true">
        for month in Month.all {
          <span class="month" style.left="{percent(month.first_day * ticks_per_day)}%">
            {month.title[..3]}<span class="ending">{month.title[3..]}</span>
          </span>
        }
        <Daylight/>
        if studio.has_pencil and studio.selected is some(hill) { <PencilDaylight hill={hill}/> }
      </div>
      <input
        type="range"
        aria-label="Date"
        aria-valuetext={long_date(clock.tick)}
        min="0"
        max={last_tick}
        value={clock.tick}
        on.input={clock.scrub_to(value)}
        on.keydown.left={step(event, -ticks_per_day)}
        on.keydown.right={step(event, ticks_per_day)}
      />
    </div>
  </footer>
}

fn step(event: KeyEvent, ticks: Int) {
  if event.alt or event.ctrl or event.meta { return }
  event.prevent_default()
  clock.scrub_to(clock.tick + ticks)
}

view Daylight() {
  <svg class="daylight" viewBox="0 0 {last_tick} 1" preserveAspectRatio="none">
    <rect class="sunlit" width={studio.record.size} height="1"/>
    <path class="shaded" d={shaded_ticks(studio.record)}/>
  </svg>
}

view PencilDaylight(hill: Hill) {
  <svg class="daylight pencil-daylight" viewBox="0 0 {last_tick} 1" preserveAspectRatio="none">
    <path class="pencil-shaded" d={shaded_ticks(record_of(hill, studio.pencil_race))}/>
  </svg>
}

fn shaded_ticks(record: [Hill?]) -> Text {
  var path = ""
  for tick, thief in record {
    if thief is not none { path.add("M{tick} 0h1v1h-1Z") }
  }

  path
}

fn percent(ticks: Int) -> F64 { 100.0 * F64(ticks) / F64(last_tick) }
