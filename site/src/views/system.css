.system {
  position: relative;
  width: calc(var(--gutter) + var(--columns) * 1ch);
  padding-block: 0.25em;
  break-inside: avoid;
}

/* The brace that joins the rows of a system, as on a score. */
.system.braced::before {
  content: "";
  position: absolute;
  inset: 0.55em auto 0.75em calc(var(--gutter) - 1.5ch);
  width: 0.7ch;
  border: solid var(--muted-foreground);
  border-width: 1px 0 1px 2px;
  border-radius: 5px 0 0 5px;
}

.band {
  position: absolute;
  left: calc(var(--gutter) + var(--column) * 1ch);
  top: calc(0.25em + var(--rows-above) * var(--row));
  width: calc(var(--width) * 1ch);
  border-radius: 4px;
  overflow: hidden;
  print-color-adjust: exact;
}

.band div { height: var(--row); background: var(--overlap-wash) }
.band .passed { width: 1ch }

.staff { position: relative; display: flex; height: var(--row); padding-top: 0.1em; white-space: pre }

.staff.current { background: var(--current-line) }

.line-number {
  all: unset;
  box-sizing: border-box;
  flex: none;
  align-self: start;
  width: 5ch;
  padding-right: 1ch;
  text-align: right;
  color: var(--muted-foreground);
  cursor: pointer;
}

.line-number:hover, .current .line-number { color: var(--tag); font-weight: 700 }

.name {
  flex: none;
  width: calc(var(--name-width) * 1ch + 1px);
  overflow: hidden;
  text-overflow: ellipsis;
  font-weight: 700;
  color: var(--voice);
}

.continued .line-number, .continued .name { opacity: 0.7; font-weight: 400 }

.run { position: absolute; isolation: isolate; left: calc(var(--gutter) + var(--column) * 1ch) }

.piece { position: relative; display: inline-block; width: calc(var(--advance) * 1ch); vertical-align: top }
.note { font-style: italic; color: var(--muted-foreground) }
.pause { color: var(--pause) }
.bracket { font-weight: 700; color: var(--overlap) }

/* This covers the piece without the space after it. */
.piece::before {
  position: absolute;
  inset: 0.1em auto 0.2em 0;
  width: calc(var(--width) * 1ch);
  pointer-events: none;
}

.tagged::before { content: ""; border-bottom: 2px solid var(--tag) }
.highlighted::before, .followed::before { z-index: -1; border-radius: 3px 3px 0 0; background: var(--tag-wash) }
.followed { color: var(--paper) }
.followed::before { background: var(--tag) }
.uncertain::before { border-bottom-style: dotted }

.caption::after { content: attr(data-variants) }

.caption {
  position: absolute;
  top: 2.25em;
  left: 0;
  max-width: 100%;
  overflow: hidden;
  text-overflow: ellipsis;
  font: 600 0.66em / 1.25 var(--font-sans);
  color: var(--tag);
}

/* A short word's label may run on under the next word, if that has none of its own. */
.tagged:not(:has(+ .tagged)) .caption { max-width: max(100%, 2.6em) }

.flagged { color: var(--flag) }
.flagged::before { content: ""; border-radius: 3px; outline: 2px solid var(--flag); background: var(--flag-wash) }

/* The type shrinks until the chosen columns fit the paper. No fixed-width font is over 0.62em wide. */
@media print {
  .system { font-size: min(10pt, 100cqw / (var(--columns) + var(--name-width) + 7) / 0.62) }
  .staff.current { background: none }
  .followed { color: inherit }
}
