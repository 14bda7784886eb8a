@import "stet/look";

@palette { color: #c2402a; gray: warm; buttons: ink }

:root {
  --radius: 2px;
  --font-size: 14px;
  --font-sans: "Avenir Next", Futura, "Century Gothic", "Segoe UI", "Liberation Sans", sans-serif;
  --ink: #26282e;
  --pencil: #6c6d72;
  --red-ink: #b93620;
  --paper: #fbfaf6;
  --sun: #ffc433;
  --ice: #2c62a0;
  --plum: #6e0048;
  --plum-opacity: 0.85;
  --grey-opacity: 0.37;
}

.studio {
  display: grid;
  grid-template:
    "stage title" auto
    "stage notes" minmax(0, 1fr)
    "timeline notes" auto
    "schemes notes" auto / minmax(0, 1fr) 24.5rem;
  height: 100dvh;
  color: var(--ink);
  background: var(--paper);
}

.title-block { grid-area: title; padding: 14px 18px 12px; border-left: 1px solid var(--ink); }
.title-block p { margin: 4px 0 0; color: var(--pencil); }

.notes { grid-area: notes; overflow-y: auto; border: solid var(--ink); border-width: 1px 0 0 1px; }
.notes > section { padding: 12px 18px; }

/* A section that's scrolled to the top tucks its own line under the notes', so they don't double. */
.notes > section + section { border-top: 1px solid var(--ink); scroll-margin-top: -1px; }

h1, h2, h3 { margin: 0; letter-spacing: 0.14em; text-transform: uppercase; }
h1 { font-size: 1.2rem; font-weight: 500; }
h2, h3 { font-size: 0.74rem; font-weight: 700; }

.pencil { color: var(--pencil); font-family: Georgia, serif; font-style: italic; }

/* A hill's name has a little stack of its family's card before it. */
.name::before {
  content: "";
  display: inline-block;
  width: 16px;
  height: 11px;
  background: var(--material);
  forced-color-adjust: none;
  clip-path: path("M0 11V7.5H2.5V4H5V0H11V4H13.5V7.5H16V11Z");
}

/* The light warms as the sun sinks. */
.model {
  --sunlit-white: color-mix(in srgb, #fffaf0 var(--lateness), #fff);
  display: block;
  width: 100cqw;
  height: 100cqh;
  user-select: none;
  touch-action: none;
}

.lettering {
  fill: currentColor;
  stroke: #fffffff0;
  stroke-width: 3;
  stroke-linejoin: round;
  paint-order: stroke;
  font-size: 9.5px;
  letter-spacing: 0.07em;
  text-transform: uppercase;
  text-rendering: geometricPrecision;
}

.shadow { fill: #1d2f63; fill-opacity: var(--grey-opacity); pointer-events: none; }
.plum { fill: var(--plum); pointer-events: none; }

/* The plum and the grey are thinned as one wash, which leaves the grey as it is elsewhere. So the plum
   is the same where shadows overlap. */
.shade:has(> .plum) { opacity: var(--plum-opacity); }
.shade:has(> .plum) > .shadow { fill-opacity: calc(var(--grey-opacity) / var(--plum-opacity)); }

.family-tor { --material: #bdb6aa; }
.family-law { --material: #d9a070; }
.family-down { --material: #a4bd84; }
.family-howe { --material: #e6c873; }

/* A larger default font needs more room, so a window's limits are in ems as well as in pixels. The
   two are the same with the usual font. */

/* On a narrow screen the notes go below, and scroll while the model and the date stay in view. */
@media (width < max(860px, 53.75em)) and (orientation: portrait), (width < max(700px, 43.75em)) {
  .studio {
    grid-template: "title" auto "stage" min(92vw, 48dvh) "timeline" auto "notes" minmax(0, 1fr) / minmax(0, 1fr);
  }

  .title-block { padding: 8px 12px; }
  .title-block, .notes { border-left: 0; }
  .notes > section { padding-inline: 12px; }
}

/* Smaller lettering goes by pixels alone, or a larger font could bring it on. */
@media (width < 860px) and (orientation: portrait), (width < 700px) {
  .title-block { font-size: 0.75rem; }
  h1 { font-size: 1rem; }
}

/* Held sideways, it has no height to spare for the notes, so the whole page scrolls. */
@media (width < max(700px, 43.75em)) and (orientation: landscape) {
  .studio { grid-template-rows: auto max(10rem, 100dvh - 10rem) auto auto; height: auto; }
}
