@import "stet/look";

@palette { color: #c2402a; gray: warm; buttons: ink }

:root {
  --radius: 2px;
  --font-size: 14px;
  --font-sans: "Avenir Next", Futura, "Century Gothic", "Segoe UI", "Liberation Sans", sans-serif;
  --ink: #26282e;
  --pencil: #6c6d72;
  --red-ink: #b93620;
  --paper: #fbfaf6;
  --sun: #ffc433;
  --ice: #2c62a0;
}

.studio {
  display: grid;
  grid-template: "stage" minmax(0, 1fr) "timeline" auto / minmax(0, 1fr);
  height: 100dvh;
  color: var(--ink);
  background: var(--paper);
}

.stage { grid-area: stage; position: relative; background: linear-gradient(100deg, #d5d6d8, #e9e3d8); }

/* The light warms as the sun sinks. */
.model {
  --sunlit-white: color-mix(in srgb, #fffaf0 var(--lateness), #fff);
  display: block;
  width: 100%;
  height: 100%;
  user-select: none;
}

.shadow { fill: #1d2f63; fill-opacity: 0.37; }

.family-tor { --material: #bdb6aa; }
.family-law { --material: #d9a070; }
.family-down { --material: #a4bd84; }
.family-howe { --material: #e6c873; }
