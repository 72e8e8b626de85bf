.phone { display: flex; flex-direction: column; height: 100% }
.parts { flex: 1; position: relative; margin: 0; padding: 0 }
.parts > div { position: absolute; inset: 0 }
.halves { display: grid; grid-template: fit-content(55%) minmax(0, 1fr) / minmax(0, 1fr); gap: 1px; background: var(--border) }

.part-tabs { flex: none; gap: 0; margin: 0; border-top: 1px solid var(--border) }
.part-tabs :global([role="tab"]) { flex: 1; justify-content: center; min-height: 3rem }

@media screen {
  .away { visibility: hidden }
}

@media print {
  .parts > div { position: static }
}
