.stage {
  grid-area: stage;
  position: relative;
  container-type: size;
  overflow: hidden;
  background: linear-gradient(100deg, #cfd1d5, #e8e2d6);
}

/* A contrast theme would replace the floor and the ink, but not the table or the halos. So the model
   keeps all of its own colors, and only what lies over it takes the theme's. */
.stage { forced-color-adjust: none; }
.almanac, .views, .stage :global(.zoomable-buttons) { forced-color-adjust: auto; }

.almanac {
  position: absolute;
  bottom: 0;
  left: 0;
  min-width: 16.5rem;
  padding: 12px 20px 8px;
  border: solid var(--ink);
  border-width: 1px 1px 0 0;
  background: var(--paper);
  pointer-events: none;
}

.almanac p { margin: 0; }
.almanac svg { display: block; width: 130px; }
.date { font-size: 1.8rem; font-weight: 300; line-height: 1.1; font-variant-numeric: tabular-nums; }
.sun { font-size: 0.72rem; letter-spacing: 0.08em; text-transform: uppercase; }
.section { fill: none; stroke: currentColor; stroke-width: 0.8; }
circle { fill: var(--sun); stroke: var(--ink); stroke-width: 0.8; }

.views { position: absolute; right: 7.75rem; bottom: 0.5rem; }

@media (width < max(1000px, 62.5em)), (height < max(560px, 35em)) {
  .almanac { top: 0; bottom: auto; min-width: 0; padding: 4px 12px; border-width: 0 1px 1px 0; }
  .almanac svg { display: none; }

  /* The view begins below the date, though the table may run on behind it. */
  .stage :global(.model) { box-sizing: border-box; padding-top: 3.5rem; overflow: clip; overflow-clip-margin: padding-box; }
}

@media (width < 1000px), (height < 560px) {
  .sun { display: none; }
  .date { font-size: 1.1rem; }
  .stage :global(.model) { padding-top: 1.8rem; }
}

/* In a low window the choice of view goes beside the date, or it would hide the nearest hills. */
@media (height < 560px) {
  @container (width >= max(340px, 21.25rem)) {
    .views { inset: 0 0 auto auto; }
    .stage :global(.model) { padding-top: 2.3rem; }
  }
}

/* A window that's low only for its font may still have the sun's line, so this needs more width. */
@media (height < 35em) {
  @container (width >= 24rem) {
    .views { inset: 0 0 auto auto; }
  }
}
