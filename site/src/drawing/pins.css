/* --casing and --widening are set only in the white copies that cross the plum. See casings.css. */
.thread, .band { stroke: var(--casing, var(--red-ink)); vector-effect: non-scaling-stroke; pointer-events: none; }
.thread { fill: none; stroke-width: calc(1px * var(--widening, 1)); stroke-dasharray: 12 3 2 3; }
.band { fill: #b9362012; stroke-width: 0.6; }

.pin { cursor: grab; outline: none; }
.pin:active { cursor: grabbing; }
.target { fill: transparent; }
.needle { fill: #555a63; stroke: #fff; paint-order: stroke; }
.head { fill: #d93a20; stroke: #fff; stroke-width: 1.5; }
.pin:hover .head, .pin:focus-visible .head { stroke: var(--ink); stroke-width: 2.5; }
text { fill: #fff; font-weight: 700; text-anchor: middle; }
