.ward { background: #fbf1e9; outline: none; }
h2 { flex: 1; color: var(--red-ink); }
p { margin: 4px 0; }

.results { display: flex; flex-wrap: wrap; align-items: baseline; gap: 0 10px; }
.result { font-size: 1.1rem; }
#pin-help { margin-bottom: 8px; font-size: 0.8rem; }
.row { --gap: 6px; }
