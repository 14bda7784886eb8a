path, circle { vector-effect: non-scaling-stroke; stroke-linejoin: round; }

.table { fill: var(--sunlit-white); stroke: #c9c4b9; }
.west-edge { fill: #c5c4c2; stroke: #b3b0aa; }
.south-edge { fill: #f1ece1; stroke: #c9c4b9; }
.grid { stroke: #cfcabf; stroke-width: 0.7; }
.water { fill: #d9eef0; stroke: #93c0c8; }
.contour { fill: none; stroke: #70808033; stroke-width: 0.8; }
.marker { fill: none; stroke: #a8a296; }
.checkers { fill: #b5afa2; }
.engraved { fill: #a8a296; font-size: 28px; letter-spacing: 8px; }
.mere-name { fill: #5b939e; font: italic 22px Georgia, serif; letter-spacing: 2px; text-anchor: middle; }
