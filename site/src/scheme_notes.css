.schemes { font-size: 0.8rem; outline: none; }
header { display: flex; align-items: center; justify-content: space-between; gap: 8px; }
p { margin: 0; color: var(--pencil); }
button.small { font-size: max(13.02px, 1em); }
ul { display: contents; list-style: none; }

#refusal { min-height: 1lh; text-align: right; }
[role="alert"] { color: var(--red-ink); }

.choice { display: flex; align-items: center; gap: 8px; margin: 2px 0; font-size: inherit; }
.choice select { flex: 1; width: 0; }

.parting { display: block; min-height: 1.375rem; font-size: inherit; line-height: 1.375rem; text-align: left; }

.rows { display: grid; grid-auto-rows: minmax(1.875rem, auto); align-items: center; }
.scheme { display: flex; align-items: center; align-self: stretch; margin: 0; box-shadow: 0 1px #e4e1d8; }
.scheme[aria-current="true"] { background: #fbe6da; }
.scheme[aria-current="true"] :is(.letter, :global(svg)) { color: var(--red-ink); }

.summary {
  display: grid;
  flex: 1;
  align-self: stretch;
  min-height: 0;
  grid-template-columns: 0.8rem 5.6rem 1fr 12px;
  align-items: center;
  gap: 4px;
  padding: 0 0 0 4px;
  font-size: inherit;
  line-height: 1;
  text-align: left;
  outline-offset: -2px;
}

.summary:hover { background: #0000000d; }
.summary :global(svg) { width: 12px; height: 12px; }
.whose { font-weight: 600; }

.removed { display: flex; align-items: center; gap: 8px; padding-left: 4px; }

/* Under the ruler, the list is in two columns of four. */
.under-ruler {
  grid-area: schemes;
  display: grid;
  grid-template-columns: 16.5rem minmax(0, 1fr);
  gap: 10px;
  padding: 6px 6px 6px 20px;
  border-top: 1px solid var(--ink);
}

.under-ruler .rows {
  grid-auto-flow: column;
  grid-template: repeat(4, minmax(1.5rem, auto)) / 1fr 1fr;
  column-gap: 10px;
  padding-left: 8px;
  border-left: 1px solid #d8d4ca;
}

.under-ruler :is(button.small, select) { min-height: 1.5rem; height: 1.5rem; padding-block: 0; font-size: inherit; }
.under-ruler .remove { width: 1.5rem; min-width: 0; }
