// What the size of the window decides in the code. The style sheets have limits of their own: in
// style.css for where the notes go, and in a panel's sheet for what's inside that panel.
import browser
import viewport

pub type SchemesPlace = above_order | below_order | under_ruler

// A phone, held either way, shows only one of the notes' panels at a time. On a desk the schemes go
// under the ruler, where they push neither the order nor the survey away. On a tablet, which is any
// window between the two, that would leave the model too small for its notes' slips.
pub table WindowSize | schemes: SchemesPlace {
  phone              | :above_order
  tablet             | :below_order
  desk               | :under_ruler
}

// A larger default font leaves less room, so each limit is in ems as well as in pixels. The two are
// the same with the usual font.
const phone_query = "(width < max(860px, 53.75em)), (height < max(560px, 35em))"
const desk_query = "(width >= max(1260px, 78.75em)) and (height >= max(700px, 43.75em))"

pub var size = measured_size()

// The whole picture is small in a narrow window, so its names, notes and pins are drawn larger.
// This goes by the width alone, since the picture's lettering doesn't grow with the font.
pub live has_large_lettering = viewport.width < 640

fn measured_size() -> WindowSize {
  if Window.matches_media(phone_query) { return :phone }
  if Window.matches_media(desk_query) { :desk } else { :tablet }
}

task follow_window {
  for query in [phone_query, desk_query] {
    window.match_media(query).on_change(_ => { @size = measured_size() })
  }

  // The listeners last only as long as the task.
  await sleep(forever)
}
