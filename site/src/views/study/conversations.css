ul { margin: 0; padding: 0; overflow: auto; list-style: none }

li {
  display: grid;
  grid-template-columns: minmax(0, 1fr) auto;
  align-items: center;
  gap: 0 0.75rem;
  margin: 0;
  padding-inline: 1rem;
  border-bottom: 1px solid var(--border);
}

label { padding-block: 0.5rem }
.title { min-width: 0; overflow-wrap: anywhere }
.to-fix { font-size: 0.8125rem; color: var(--muted-foreground) }
.has-problems { font-weight: 600; color: var(--flag) }
.repeat { grid-column: 1 / -1; display: flex; gap: 0.4rem; margin: 0 0 0.5rem; font-size: 0.8125rem; color: var(--overlap) }
