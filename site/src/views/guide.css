.guide { width: min(50rem, 100vw - 1.5rem); max-width: none; background: var(--paper) }
header { display: flex; align-items: center; justify-content: space-between }
h2, h3, p { margin: 0 }

section {
  display: grid;
  grid-template-columns: repeat(auto-fit, minmax(min(19rem, 100%), 1fr));
  gap: 0.375rem 1rem;
  margin: 1.25rem 0;
}

h3, section p { grid-column: 1 / -1 }
h3 { font-size: 1rem }
section p { color: var(--muted-foreground) }
pre { margin: 0; padding: 0.5rem 0.75rem; font: 0.8125rem / 1.6 var(--font-typed); white-space: pre-wrap; background: var(--desk) }
.outcome { background: var(--overlap-wash) }
