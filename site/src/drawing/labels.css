/* --casing and --widening are set only in the white copies that cross the plum. See casings.css. */
.tag { cursor: pointer; }
.rosette { fill: #9a6400; font-weight: 700; }
.selected { color: var(--red-ink); font-weight: 700; }

.pencil-name, .pencil-name text { color: #4a4b52; fill: currentColor; pointer-events: none; }
.tag text, .pencil-name text { font-size: 10px; text-anchor: middle; text-rendering: geometricPrecision; }
.pencil-name text { stroke: var(--casing, none); stroke-width: 3; stroke-linejoin: round; paint-order: stroke; }
.name-leader { fill: none; stroke: var(--casing, currentColor); stroke-width: calc(var(--width) * var(--widening, 1)); }
.name-dot { fill: currentColor; }
.large .lettering { stroke-width: 2.6; letter-spacing: 0; }
