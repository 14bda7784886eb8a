// The date that's showing, and whether it's running.
import ./rules/season { Tick, last_tick, nearest_tick }

const ticks_per_second = 60.0

pub var tick: Tick = 0
pub var is_playing = false

pub fn scrub_to(tick: Int) {
  @is_playing = false
  @tick = nearest_tick(tick)
}

pub fn play_or_pause() {
  if not @is_playing and @tick == last_tick { @tick = 0 }
  @is_playing = not @is_playing
}

task play {
  run while @is_playing

  var owed = 0.0, last_frame = await Window.next_frame()
  while @tick < last_tick {
    now = await Window.next_frame()

    // A hidden tab gets no frames, so a long gap counts as a short one.
    owed += min(now - last_frame, 250.0) / 1000.0 * ticks_per_second
    last_frame = now
    @tick = nearest_tick(@tick + owed.floor().to_int_clamped())
    owed -= owed.floor()
  }

  @is_playing = false
}
