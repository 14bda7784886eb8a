.losses { margin-bottom: 10px; font-size: 0.8rem; }
p { margin: 0; font-weight: 600; }

.losses :global(div) { margin: 0; padding: 0; border: 0; background: none; box-shadow: none; }
.losses :global(table) { width: 100%; table-layout: fixed; font-size: inherit; }
.losses :global(tr) { --row-background: transparent; }
.losses :global(:is(th, td)) { height: 20px; padding: 0 4px; }
.losses :global(th) { background: none; font-size: 0.7rem; }
.losses :global(th:first-child) { width: 6.5rem; }
.losses :global(tbody tr:last-child td) { border-top: 1px solid var(--ink); font-weight: 700; }

/* With a large font on a phone, the figures need what room the thieves' names can spare. */
@media (width < 20em) {
  .losses :global(table) { table-layout: auto; }
  .losses :global(th:first-child) { width: auto; }
  .losses :global(:is(th, td)) { white-space: normal; }
}
