.order :global(div) { border: 0; background: none; box-shadow: none; }

/* A row's color runs into the panel's padding, which doesn't grow with the font. */
.order :global(.data-table) { margin-inline: -10px; padding-inline: 10px; }

.order :global(table) { width: 100%; table-layout: fixed; font-size: 0.8rem; }
.order :global(tr) { --row-background: transparent; position: relative; }
.order :global(tr:hover) { --row-background: #f1eee6; }
.order :global(tr:has([aria-pressed="true"])) { --row-background: #fdeec4; }
.order :global(:is(th, td)) { height: 1.5rem; padding: 0 4px; }
.order :global(th) { background: none; font-size: 0.7rem; }
.order :global(th:nth-child(1)) { width: 2.5rem; }
.order :global(th:nth-child(2)) { width: 7.2rem; }

.name { display: flex; align-items: center; gap: 6px; min-height: 0; font-weight: 600; }

/* The whole row is the button's target. */
.name::after { content: ""; position: absolute; inset: 0; }

/* A long doing wraps. Two lines fit in a row, so the list keeps still while the date is dragged. */
.doing { display: block; color: var(--pencil); line-height: calc(0.75rem - 0.5px); white-space: normal; }
.frozen { color: var(--ice); font-weight: 600; }

.order :global(th:nth-child(4)) { width: 3.5rem; }

/* Beside the pencil places, "blocked by Tumble Down" needs smaller type to fit on a line. */
.order:has(.pencil-place) .doing { font-size: 0.73rem; }
.pencil-place { display: inline-block; width: 1.3em; }
.gain, .loss { font-size: 0.66rem; }
.gain { color: #27703a; }
.loss { color: var(--red-ink); }

/* With a large font, a phone has no room for the doing beside the name, so it goes underneath. */
@media (width < 20em) {
  .order :global(tr) { display: grid; grid-template-columns: 2.5rem minmax(0, 1fr) auto; }
  .order :global(tr > :nth-child(n)) { width: auto; height: auto; box-shadow: none; }
  .order :global(tr > :nth-child(1)) { grid-area: 1 / 1 / 3; }
  .order :global(tr > :nth-child(3)) { grid-area: 2 / 2 / 3 / 4; }
  .order :global(tr > :nth-child(even)) { border-bottom: 0; }
  .doing { line-height: inherit; }
}
