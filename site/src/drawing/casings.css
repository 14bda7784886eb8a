/* The copies inherit these, and the originals have none. */
.casings {
  --casing: #fff;
  --widening: 2.2;
  --sunlit-white: color-mix(in srgb, var(--plum) 85%, #fff);
  pointer-events: none;
}
