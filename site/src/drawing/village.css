path { fill: var(--paint); stroke: #3a3230; stroke-width: 0.35; }
.wall { --paint: #fff; }
.roof { --paint: color-mix(in srgb, #dcefff var(--frost), #e2593a); }
.unlit { fill: color-mix(in srgb, var(--paint), #1d2f63 28%); }
