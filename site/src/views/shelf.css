.shelf { display: flex; flex: 1; align-items: center; gap: 0.25rem; min-width: 0 }

input {
  width: auto;
  min-width: 4rem;
  max-width: 26rem;
  margin-right: auto;
  field-sizing: content;
  text-overflow: ellipsis;
}

input, .printed-title { font: italic 1.125rem var(--font-heading) }

input:not(:hover, :focus) { border-color: transparent; background: none; box-shadow: none }

/* A field can't wrap, so a printout has a copy of the title that can. */
.printed-title { display: none; margin: 0; overflow-wrap: anywhere }

@media print {
  input { display: none }
  .printed-title { display: block }
}
