/* Everything is measured in ch, the width of one column, so the whole score has one font size. */
.score {
  --row: 2.25em;
  --tier-height: 0.8em;
  --gutter: calc((var(--name-width) + 7) * 1ch);
  flex: 1;
  min-height: 0;
  overflow: auto;
  scrollbar-gutter: stable;
  padding: 0.5rem 1rem 1.5rem 0;
  font: 0.9375rem / 1.7 var(--font-typed);
  font-variant-ligatures: none;
  outline-offset: -2px;
}

.room { margin-left: var(--gutter); height: 0; overflow: hidden }
.ruler { width: 100ch }

.empty { margin: 2rem 0 0 1rem; font-family: var(--font-sans) }

.width-control { display: flex; align-items: center; gap: 0.5rem; margin-left: auto }
.width-control input { width: 7.5rem }
.columns-shown { min-width: 5.2em; font-size: 0.8125rem; color: var(--muted-foreground); font-variant-numeric: tabular-nums }

@media (width < 760px) {
  .score { padding-right: 0.5rem; font-size: 0.8125rem }
  .width-control input { width: 5rem }
}

@media print {
  .score { overflow: visible; padding: 0; container-type: inline-size }
}
