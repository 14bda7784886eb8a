/* --casing and --sketch-fill are set only in the white copies that cross the plum. See casings.css. */
path { stroke: var(--casing, #4a4b52); stroke-width: 0.7; stroke-opacity: 0.45; vector-effect: non-scaling-stroke; }

.pencil-track { fill: none; stroke-opacity: 0.3; stroke-dasharray: 37 1 11 2 23 1; }
.sketch { fill: var(--sketch-fill, var(--sunlit-white)); pointer-events: none; }
.firm, .firm path { stroke-width: 1.1; stroke-opacity: 0.85; }
