.survey { outline: none; }
header { display: flex; align-items: center; justify-content: space-between; min-height: 1.125rem; }
header button { margin-block: -0.25rem; }
p { margin: 8px 0; }
ol { margin: 0; padding: 0; list-style: none; }
li { margin: 0; }
h3 { margin-top: 20px; }
ul { margin: 6px 0 0; padding-left: 1.1em; color: var(--pencil); font-size: 0.8rem; }

.character { display: flex; align-items: center; justify-content: space-between; gap: 8px; margin-top: 6px; }
.adopt { flex: none; border-color: var(--red-ink); color: #fff; background: var(--red-ink); }
.habit { margin: 0; color: var(--pencil); font-style: italic; }

.theft {
  display: grid;
  grid-template-columns: auto 1fr 1.1fr 4.4rem;
  align-items: center;
  gap: 8px;
  width: 100%;
  padding: 3px 4px;
  font-size: 0.8rem;
  text-align: left;
}

.theft:hover { background: #f1eee6; }
.theft.now { background: #dfecf9; }
.thief { font-weight: 600; }
.lost { text-align: right; font-variant-numeric: tabular-nums; }

.balloon {
  width: 18px;
  border: 1px solid;
  color: var(--ice);
  font-size: 10px;
  line-height: 16px;
  text-align: center;
}

@media (forced-colors: active) {
  .theft.now { forced-color-adjust: none; color: HighlightText; background: Highlight; }
  .now .balloon { color: inherit; }
}
