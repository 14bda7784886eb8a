/* The copies inherit these, and the originals don't. A line in annotations.css, labels.css, pencil.css
   or pins.css takes --casing in place of its own color, and if it's ink, is --widening times as wide. */
.casings {
  --casing: #fff;
  --widening: 2.2;

  /* A sketch is filled with the color of the table, to hide what's behind it. The table is plum here,
     so a copy with the usual fill would be a white blot. */
  --sketch-fill: color-mix(in srgb, var(--plum) calc(100% * var(--plum-opacity)), #fff);
  pointer-events: none;
}
