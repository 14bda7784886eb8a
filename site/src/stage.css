.stage {
  grid-area: stage;
  position: relative;
  container-type: size;
  overflow: hidden;
  background: linear-gradient(100deg, #cfd1d5, #e8e2d6);
}

/* A contrast theme would replace the floor and the ink, but not the table or the halos. So the model
   keeps all of its own colors, and only what lies over it takes the theme's. */
.stage { forced-color-adjust: none; }
.almanac, .views, .stage :global(.zoomable-buttons) { forced-color-adjust: auto; }

.almanac {
  position: absolute;
  top: 0;
  left: 0;
  padding: 4px 12px;
  border: solid var(--ink);
  border-width: 0 1px 1px 0;
  background: var(--paper);
  pointer-events: none;
}

.almanac p { margin: 0; }
.almanac svg { display: none; width: 130px; }
.date { font-size: 1.8rem; font-weight: 300; line-height: 1.1; font-variant-numeric: tabular-nums; }
.sun { font-size: 0.72rem; letter-spacing: 0.08em; text-transform: uppercase; }
.section { fill: none; stroke: currentColor; stroke-width: 0.8; }
circle { fill: var(--sun); stroke: var(--ink); stroke-width: 0.8; }

/* With the date on top, the view begins below it, though the table may run on behind it. */
.stage :global(.model) { box-sizing: border-box; overflow: clip; overflow-clip-margin: padding-box; }

/* The date has three arrangements, and every window gets exactly one. */

/* 1. With room, it's at the bottom, with the post and the line about the sun. */
@media (width >= max(1000px, 62.5em)) and (height >= max(560px, 35em)) {
  .almanac { top: auto; bottom: 0; min-width: 16.5rem; padding: 12px 20px 8px; border-width: 1px 1px 0 0; }
  .almanac svg { display: block; }
}

/* 2. If only a large font has taken that room, it's on top, and keeps the line about the sun. */
@media (width >= 1000px) and (height >= 560px) and ((width < 62.5em) or (height < 35em)) {
  .stage :global(.model) { padding-top: 3.5rem; }
}

/* 3. In a smaller window, it's on top, small and alone. */
@media (width < 1000px), (height < 560px) {
  .sun { display: none; }
  .date { font-size: 1.1rem; }
  .stage :global(.model) { padding-top: 1.8rem; }
}

/* The choice of view is at the bottom, beside the zoom's buttons. In a low window it would hide the
   nearest hills there, so it goes up beside the date if the stage is wide enough for both. */
.views { position: absolute; right: 7.75rem; bottom: 0.5rem; }

/* Low in pixels: the date has arrangement 3, and the buttons are taller than it is. */
@media (height < 560px) {
  @container (width >= max(340px, 21.25rem)) {
    .views { inset: 0 0 auto auto; }
    .stage :global(.model) { padding-top: 2.3rem; }
  }
}

/* Low for its font: the date may have arrangement 2, which is wider. */
@media (height < 35em) {
  @container (width >= 24rem) {
    .views { inset: 0 0 auto auto; }
  }
}
