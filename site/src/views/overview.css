.overview { flex: none; padding: 0.25rem 1rem; border-bottom: 1px solid var(--border) }
svg { display: block; width: 100%; height: 1.75rem; overflow: visible; cursor: pointer }
.together { fill: light-dark(#fbd87f, #6b5320) }
.lane { fill: var(--voice) }
.here { stroke: var(--foreground); stroke-width: 2px; vector-effect: non-scaling-stroke }
