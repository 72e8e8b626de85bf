/* As in a concordance, the tagged words line up down the middle. */
.context {
  display: grid;
  grid-template-columns: 42% auto minmax(0, 1fr);
  contain: inline-size;
  font: 0.8125rem / 1.5 var(--font-typed);
  white-space: pre;
}

.before { display: flex; justify-content: end; overflow: hidden; mask-image: linear-gradient(to right, transparent, #000 3ch) }
.after { overflow: hidden; text-overflow: ellipsis }
mark { padding-inline: 0.25ch; border-radius: 3px; font-weight: 700; color: inherit; background: var(--tag-wash) }
.tag { font: 0.8125rem var(--font-typed); color: var(--tag) }

/* A narrow window has no room to line them up, so the context wraps instead. */
@media (width < 1000px) {
  .context { display: block; white-space: pre-wrap; overflow-wrap: anywhere }
  .before { display: inline; mask-image: none }
}
