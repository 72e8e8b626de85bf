.name { font-weight: 700 }
.left-out .name { font-weight: 400; color: var(--muted-foreground); text-decoration: line-through }
