// How much room the window has for the notes.
import viewport

// A phone, held either way, shows only one of the notes' panels at a time.
pub live is_small = viewport.width < 860 or viewport.height < 560

// On a desk the schemes go under the table, where they push neither the order nor the survey away.
// In a lower window, that would leave the model too small for its notes' slips.
pub live has_drawer = viewport.width >= 1260 and viewport.height >= 700
