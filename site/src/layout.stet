// How much room the window has for the notes. A larger default font leaves less, so each limit is
// in ems as well as in pixels. The two are the same with the usual font.
import browser

// A phone, held either way, shows only one of the notes' panels at a time.
const small = "(width < max(860px, 53.75em)), (height < max(560px, 35em))"

// On a desk the schemes go under the table, where they push neither the order nor the survey away.
// In a lower window, that would leave the model too small for its notes' slips.
const desk = "(width >= max(1260px, 78.75em)) and (height >= max(700px, 43.75em))"

pub var is_small = Window.matches_media(small)
pub var has_drawer = Window.matches_media(desk)

task follow_window {
  window.match_media(small).on_change(event => { @is_small = event.matches })
  window.match_media(desk).on_change(event => { @has_drawer = event.matches })

  // The listeners last only as long as the task.
  await sleep(forever)
}
