.shelf { display: flex; flex: 1; align-items: center; gap: 0.25rem; min-width: 0 }

input {
  width: auto;
  min-width: 4rem;
  max-width: 26rem;
  margin-right: auto;
  field-sizing: content;
  text-overflow: ellipsis;
  font: italic 1.125rem var(--font-heading);
}

input:not(:hover, :focus) { border-color: transparent; background: none; box-shadow: none }
