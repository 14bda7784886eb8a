.tag { cursor: pointer; text-anchor: middle; }
.selected { color: var(--red-ink); font-weight: 700; }
