.tag { cursor: pointer; text-anchor: middle; }
.rosette { fill: #9a6400; font-weight: 700; }
.selected { color: var(--red-ink); font-weight: 700; }

@media (width < 640px) {
  .tag .lettering { font-size: 19px; stroke-width: 5; letter-spacing: 0; }
}
