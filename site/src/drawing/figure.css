.hill {
  --board: color-mix(in srgb, #d8f1ff var(--frost), var(--material));
  stroke-linejoin: round;
  cursor: pointer;
}

.face, .cut-edge { stroke: color-mix(in srgb, var(--board), #2b2118 45%); stroke-width: 45; }
.face { fill: color-mix(in srgb, var(--board), #fff 35%); }
.cut-edge { fill: var(--board); }

.dowel { stroke: #c9a063; stroke-width: 3; }
.sleeve { stroke: #8d6435; stroke-width: 4; stroke-linecap: round; }
.crank { fill: none; stroke: #7b6424; stroke-width: 1.2; }
.icicles { fill: #f4fcff; stroke: #7ba6cc; stroke-width: 45; }

.dial { fill: var(--sun); stroke: #9a6400; stroke-width: 90; }
.gnomon { fill: var(--ink); }
.dial-rays { fill: none; stroke: #e28a00; stroke-width: 340; stroke-dasharray: 170 275; }
.stalled .dial { fill: #fff; stroke: var(--ice); }
.stalled .dial-rays { stroke: none; }
.dial-rim { fill: none; stroke: #fff; stroke-width: 130; }
