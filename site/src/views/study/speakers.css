label { width: max-content; max-width: min(14rem, 40vw) }
.name { font-weight: 700; white-space: normal; overflow-wrap: anywhere }
.left-out .name { font-weight: 400; color: var(--muted-foreground); text-decoration: line-through }
.value { width: 100%; min-width: 6rem; min-height: 0; padding-block: 0.25rem }
