.system {
  position: relative;
  width: calc(var(--gutter) + var(--columns) * 1ch);
  padding-block: 0.25em;
  break-inside: avoid;
}

/* The brace that joins the rows of a system, as on a score. */
.system.braced::before {
  content: "";
  position: absolute;
  inset: 0.55em auto 0.75em calc(var(--gutter) - 1.5ch);
  width: 0.7ch;
  border: solid var(--muted-foreground);
  border-width: 1px 0 1px 2px;
  border-radius: 5px 0 0 5px;
}

.band {
  position: absolute;
  left: calc(var(--gutter) + var(--column) * 1ch);
  top: calc(0.25em + var(--rows-above) * var(--row) + var(--depth-above) * var(--tier-height));
  width: calc(var(--width) * 1ch);
  border-radius: 4px;
  overflow: hidden;
  print-color-adjust: exact;
}

.band div, .staff { height: calc(var(--row) + var(--depth) * var(--tier-height)) }
.band div { background: var(--overlap-wash) }
.band .passed { width: 1ch }

.staff { position: relative; display: flex; padding-top: 0.1em; white-space: pre }

.staff.current { background: var(--current-line) }

.line-number {
  all: unset;
  box-sizing: border-box;
  flex: none;
  align-self: start;
  width: 5ch;
  padding-right: 1ch;
  text-align: right;
  color: var(--muted-foreground);
  cursor: pointer;
}

.line-number:hover, .current .line-number { color: var(--tag); font-weight: 700 }

.name {
  flex: none;
  width: calc(var(--name-width) * 1ch + 1px);
  overflow: hidden;
  text-overflow: ellipsis;
  font-weight: 700;
  color: var(--voice);
}

.continued .line-number, .continued .name { opacity: 0.7; font-weight: 400 }

.run { position: absolute; isolation: isolate; left: calc(var(--gutter) + var(--column) * 1ch) }

.piece { position: relative; display: inline-block; width: calc(var(--advance) * 1ch); vertical-align: top }
.note { font-style: italic; color: var(--muted-foreground) }
.pause { color: var(--pause) }
.bracket { font-weight: 700; color: var(--overlap) }

/* This covers the piece without the space after it. */
.piece::before {
  position: absolute;
  inset: 0.1em auto 0.2em 0;
  width: calc(var(--width) * 1ch);
  pointer-events: none;
}

.tagged::before { content: ""; border-bottom: 2px solid var(--tag) }
.highlighted::before, .followed::before { z-index: -1; border-radius: 3px 3px 0 0; background: var(--tag-wash) }
.followed { color: var(--paper) }
.followed::before { background: var(--tag) }
.uncertain::before { border-bottom-style: dotted }

/* Its type is two thirds of the score's, as captions.stet expects, so it takes a column's width from
   its piece, and a tier is 1.5 times as many of its own ems. */
.caption {
  --step: calc(var(--tier-height) * 1.5);
  position: absolute;
  top: calc(2.35em + var(--tier) * var(--step));
  left: calc(100% / var(--advance) * var(--offset));
  width: calc(100% / var(--advance) * var(--span));
  font: 600 calc(2em / 3) / 1.1 var(--font-typed);
  color: var(--tag);
}

.caption::after { content: attr(data-variants) }
.hangs-left { text-align: right }

/* A stem comes down from one end of the word's underline, and turns toward the caption. */
.stemmed { padding-inline: 0.4em 0 }
.stemmed.hangs-left { padding-inline: 0 0.4em }

.stemmed::before {
  content: "";
  position: absolute;
  inset: calc(-0.1em - var(--tier) * var(--step)) auto 45% 0;
  width: 0.3em;
  border: solid;
  border-width: 0 0 1px 1px;
}

.stemmed.hangs-left::before {
  left: calc(100% / var(--span) * (var(--width) - var(--offset)) - 0.3em);
  border-width: 0 1px 1px 0;
}

.flagged { color: var(--flag) }
.flagged::before { content: ""; border-radius: 3px; outline: 2px solid var(--flag); background: var(--flag-wash) }

/* The type shrinks until the chosen columns fit the paper. No fixed-width font is over 0.62em wide. */
@media print {
  .system { font-size: min(10pt, 100cqw / (var(--columns) + var(--name-width) + 7) / 0.62) }
  .staff.current { background: none }
  .followed:not(.flagged) { color: inherit }
  .followed::before { background: var(--tag-wash) }

  /* Without "Background graphics", any background is printed solid white, so it has to be behind
     the letters. The type may be small, and a thick box would run into its neighbors. */
  .flagged::before { z-index: -1; outline-width: 1px }
}
