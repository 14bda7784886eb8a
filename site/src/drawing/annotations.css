/* --casing and --widening are set only in the white copies that cross the plum. See casings.css. */
.track, .footprint, .leader { fill: none; vector-effect: non-scaling-stroke; }

.track, .footprint {
  stroke: var(--casing, var(--red-ink));
  stroke-width: calc(1.6px * var(--widening, 1));
  stroke-linecap: round;
  stroke-linejoin: round;
}

.ahead { stroke-dasharray: 0.1 6; }

.note { color: var(--ink); pointer-events: none; }
.now { color: var(--ice); }
.leader { stroke: var(--casing, currentColor); stroke-width: calc(0.8px * var(--widening, 1)); }
.now .leader { stroke-width: calc(1.6px * var(--widening, 1)); }
.to-come > .leader { stroke-dasharray: 4 4; }
.scene { fill: var(--ice); stroke: #fff; }

.slip rect { fill: #ffffffd9; }
.now .slip rect { fill: #dfecf9; }
.slip .lettering { stroke: none; }
.slip .who { font-size: 10.5px; font-weight: 700; }
.slip .detail { letter-spacing: 0; text-transform: none; }

.balloon rect { fill: #fff; stroke: currentColor; stroke-width: 0.8; }
.balloon text { fill: currentColor; text-anchor: middle; }
