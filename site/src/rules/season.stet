// The calendar of the race, and where the sun stands on each date.
import ./point { Point }

pub const ticks_per_day = 20

// The race runs from 1 September to the solstice, 111 days later.
pub const last_tick = 111 * ticks_per_day

// The page draws whole ticks only, so there's no moment on screen that the rules haven't judged.
pub type Tick = Int where 0 <= it <= last_tick

pub table Month | title: Str  | first_day: Int {
  september     | "September" | 0
  october       | "October"   | 30
  november      | "November"  | 61
  december      | "December"  | 91
}

pub fn nearest_tick(tick: Int) -> Tick { tick.clamp(0, last_tick) }

fn day_and_month(tick: Tick) -> (Int, Month) {
  day = tick / ticks_per_day
  month = Month.all.last_where(it => it.first_day <= day) else panic("no month has begun")
  (day - month.first_day + 1, month)
}

pub fn long_date(tick: Tick) -> Text {
  (day, month) = day_and_month(tick)
  "{day} {month.title}"
}

pub fn short_date(tick: Tick) -> Text {
  (day, month) = day_and_month(tick)
  "{day} {month.title.first_bytes(3)}"
}

pub fn date_range(first: Tick, last: Tick) -> Text {
  (first_day, first_month) = day_and_month(first)
  (last_day, last_month) = day_and_month(last)
  if first_month != last_month { return "{short_date(first)}–{short_date(last)}" }
  if first_day == last_day { short_date(last) } else { "{first_day}–{short_date(last)}" }
}

// The sun is described by the shadow of an upright post of this height.
pub const post_height = 10_000

// The sun sinks all autumn, and drifts from a little east of south to a little west of it.
pub fn post_shadow(tick: Tick) -> Point {
  claim result.south < 0

  Point { south: -15_000 - 20 * tick, east: -3_000 + 7 * tick }
}

// How far aside something's shadow lands, on a surface that's `rise` below it.
pub fn throw(tick: Tick, rise: Int) -> Point { post_shadow(tick).scaled(rise, post_height) }

pub proof fn shadows_lengthen(earlier: Tick, later: Tick) {
  require earlier < later
  claim post_shadow(earlier).length_squared() < post_shadow(later).length_squared()
}
