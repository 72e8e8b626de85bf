.name { font-weight: 700 }
.left-out .name { font-weight: 400; color: var(--muted-foreground); text-decoration: line-through }
.value { width: 100%; min-width: 7rem; min-height: 0; padding-block: 0.25rem }
