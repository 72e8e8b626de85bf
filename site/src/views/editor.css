.scroller { flex: 1; min-height: 4rem; overflow: auto; scroll-padding-block: 1rem }
.scroller:has(textarea:focus-visible) { box-shadow: inset 2px 0 var(--tag) }

.sheet {
  position: relative;
  min-height: 100%;
  padding-block: 0.75rem;
  font: 0.8125rem / 1.375rem var(--font-typed);
}

/* The textarea and the lines under it have to wrap at exactly the same places. */
.typed, textarea {
  font: inherit;
  font-variant-ligatures: none;
  font-kerning: none;
  letter-spacing: normal;
  white-space: pre-wrap;
  overflow-wrap: break-word;
  tab-size: 4;
  padding-inline: 6ch 0.75rem;
}

textarea {
  position: absolute;
  inset: 0;
  width: 100%;
  height: 100%;
  min-height: 0;
  max-height: none;
  padding-block: 0.75rem 0;
  field-sizing: fixed;
  overflow: hidden;
  resize: none;
  border: 0;
  border-radius: 0;
  outline: 0;
  box-shadow: none;
  background: none;
  color: transparent;
  caret-color: var(--foreground);
}

textarea::selection { background: color-mix(in srgb, var(--tag) 25%, transparent); color: transparent }

.typed { position: relative; min-height: 1lh }
.typed.current { background: var(--current-line) }

.typed::before {
  content: attr(data-number);
  position: absolute;
  left: 0;
  width: 4.5ch;
  text-align: right;
  color: var(--muted-foreground);
}

.typed.flawed::before { color: var(--flag); font-weight: 700 }

/* A bold face could be wider than the textarea's, so names are thickened with a stroke. */
.speaker { color: var(--voice); -webkit-text-stroke: 0.5px }
.bracket { color: var(--overlap); background: var(--overlap-wash); -webkit-text-stroke: 0.5px }
.pause { color: var(--pause) }
.note { color: var(--muted-foreground) }
.tag { color: var(--tag) }
.flagged { color: var(--flag); background: var(--flag-wash); outline: 1.5px solid var(--flag); border-radius: 2px }

footer { flex: none; border-top: 1px solid var(--border); font-size: 0.8125rem; color: var(--muted-foreground) }
footer p { display: flex; align-items: center; gap: 0.4rem; margin: 0; padding: 0.35rem 1rem }
footer.has-problems { background: var(--flag-wash) }
footer.has-problems p { color: var(--flag); font-weight: 600; padding-bottom: 0.1rem }
footer ul { max-height: 5.5rem; margin: 0; padding: 0 0.5rem 0.35rem; overflow: auto; list-style: none }
footer li { margin: 0 }
footer button { display: block; width: 100%; padding: 0.2rem 0.5rem; font: inherit; text-align: left; white-space: normal; color: var(--foreground) }
footer button:hover { background: var(--flag-wash) }

/* An iPhone zooms in on a field whose text is any smaller. */
@media (pointer: coarse) {
  .sheet { font-size: 1rem; line-height: 1.625rem }
}
