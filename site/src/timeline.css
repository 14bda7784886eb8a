.timeline {
  --thumb: 26px;
  grid-area: timeline;
  display: flex;
  align-items: center;
  gap: 16px;
  padding: 10px 20px;
  border-top: 1px solid var(--ink);
}

.play { flex: none; width: 6.5rem; }
.ruler { position: relative; flex: 1; height: 60px; }

/* The scale has a mark for each day, and a longer one for each week. */
.scale {
  position: absolute;
  inset: 0 calc(var(--thumb) / 2) 22px;
  border-bottom: 1px solid var(--ink);
  background:
    linear-gradient(to right, var(--ink) 1px, transparent 0) 0 100% / calc(700% / 111) 11px repeat-x,
    linear-gradient(to right, var(--pencil) 1px, transparent 0) 0 100% / calc(100% / 111) 5px repeat-x;
}

.month {
  position: absolute;
  height: 100%;
  padding-left: 6px;
  border-left: 1px solid var(--ink);
  font-size: 0.72rem;
  letter-spacing: 0.14em;
  text-transform: uppercase;
}

input {
  --primary: var(--sun);
  position: absolute;
  inset: 0;
  width: 100%;
  height: 100%;
  margin: 0;
  padding: 16px 0 0;
  appearance: none;
  background: none;
  cursor: ew-resize;
}

/* The thumb is the sun. A browser drops any rule that names the other's thumb, so there are two. */
input::-webkit-slider-thumb {
  appearance: none;
  width: var(--thumb);
  height: var(--thumb);
  border: 1.5px solid var(--ink);
  border-radius: 50%;
  background: var(--sun);
  box-shadow: none;
}

input::-moz-range-thumb {
  box-sizing: border-box;
  width: var(--thumb);
  height: var(--thumb);
  border: 1.5px solid var(--ink);
  border-radius: 50%;
  background: var(--sun);
  box-shadow: none;
}

/* The selected hill's autumn runs under the scale: gold for sun, and blue for shadow. */
.daylight { position: absolute; top: calc(100% + 3px); width: 100%; height: 9px; }
.sunlit { fill: var(--sun); }
.shaded { fill: var(--ice); }

/* Its autumn in the pencil race runs under that. */
.pencil-daylight { top: calc(100% + 15px); height: 7px; outline: 1px solid #b4b4b6; }
.pencil-shaded { fill: var(--pencil); }

@media (width < max(1000px, 62.5em)) {
  .timeline { gap: 4px; padding: 6px 12px; }
  .play { width: 5.5rem; }
  .ending { display: none; }
}
