@import "stet/look";

@palette { color: #0f6e72; gray: warm }

:root {
  --radius: 6px;
  --font-heading: "Iowan Old Style", "Palatino Linotype", Palatino, Georgia, serif;
  --font-typed: ui-monospace, "SF Mono", Menlo, Consolas, "DejaVu Sans Mono", monospace;

  --desk: light-dark(#f4f0e7, #171614);
  --paper: light-dark(#fffefb, #211f1c);
  --overlap: light-dark(#9c5a00, #f2b950);
  --overlap-wash: light-dark(#fdeec6, #43361b);
  --tag: light-dark(#0f6e72, #67cfcf);
  --tag-wash: light-dark(#c9eeea, #174a4b);
  --current-line: light-dark(#0f6e720f, #67cfcf12);
  --pause: light-dark(#6b55a3, #bba8ee);
  --flag: light-dark(#c0221c, #ff8f85);
  --flag-wash: light-dark(#c0221c22, #ff8f8528);
}

.voice-1 { --voice: light-dark(#b03a5b, #f590ac) }
.voice-2 { --voice: light-dark(#2a5db0, #8ab6fa) }
.voice-3 { --voice: light-dark(#3d7420, #9bd27c) }
.voice-4 { --voice: light-dark(#8a3fb0, #d5a0f2) }
.voice-5 { --voice: light-dark(#a8480f, #f7a670) }
.voice-6 { --voice: light-dark(#3f6470, #9cc3cf) }
.voice-none { --voice: var(--muted-foreground) }

.app { display: flex; flex-direction: column; height: 100dvh; background: var(--desk) }
.app > main { position: relative; flex: 1; min-height: 0 }

@media screen {
  .layer { position: absolute; inset: 0 }
  .layer.away { visibility: hidden; content-visibility: hidden }
}

@media print {
  .layer { height: 90vh }
  .layer.away, .layer.away:has(#score) { display: none !important }
}

.top-bar {
  display: flex;
  align-items: center;
  gap: 0.5rem;
  padding: 0.5rem 1rem;
  border-bottom: 1px solid var(--border);
}

.top-bar h1 { display: flex; align-items: center; gap: 0.5rem; margin: 0 0.5rem 0 0; font-size: 1.375rem }
.top-bar h2 { margin: 0 auto 0 0.75rem; font: italic 1.125rem var(--font-heading) }
.logo { width: 1.75rem; height: 1.75rem }

@media (width < 760px) {
  .top-bar { gap: 0.125rem; padding-inline: 0.5rem }
  .top-bar h1 { margin: 0 }
}

@media (width < 900px) {
  .wordmark { position: absolute; clip-path: inset(50%) }
}

.panel { display: flex; flex-direction: column; height: 100%; min-width: 0; background: var(--paper) }

.panel > header {
  display: flex;
  flex-wrap: wrap;
  align-items: center;
  gap: 0.25rem 0.75rem;
  min-height: 2.75rem;
  padding: 0.25rem 0.75rem 0.25rem 1rem;
  border-bottom: 1px solid var(--border);
}

.panel h2 { margin: 0; font-size: 1.0625rem }

/* A phone's tabs already name the panels. */
@media (width < 760px) {
  .panel h2 { position: absolute; clip-path: inset(50%) }
}

.summary { font-size: 0.8125rem; color: var(--muted-foreground) }
.tools { display: flex; align-items: center; gap: 0.125rem; margin-left: auto }

.speaker-name { font-weight: 700; color: var(--voice) }

.panel > .empty { margin: auto; padding: 1rem }
.panel-body { display: flex; flex-direction: column; flex: 1; min-height: 0; margin: 0; padding: 0 }
.panel > header [role="tablist"] { flex: 1; min-width: 0; margin: 0; border: 0; box-shadow: none }

.count {
  display: inline-block;
  min-width: 2.25rem;
  min-height: 0;
  padding: 0.125rem 0.5rem;
  border: 0;
  border-radius: 999px;
  box-shadow: none;
  font: inherit;
  font-variant-numeric: tabular-nums;
  text-align: center;
}

button.count { font-weight: 700; color: var(--tag); background: color-mix(in srgb, var(--tag) 10%, transparent) }
button.count:hover { background: var(--tag-wash) }
button.count[aria-pressed="true"] { color: var(--paper); background: var(--tag) }
.zero { color: var(--muted-foreground) }

.footnote { flex: none; margin: auto 0 0; padding: 0.35rem 1rem; font-size: 0.8125rem; color: var(--muted-foreground) }

.counts, .examples, .speakers { margin: 0; padding: 0; --row-background: var(--paper); min-height: 0; max-height: 100%; border: 0; border-radius: 0 }
.panel table { table-layout: auto; min-width: 0 !important }
.panel :is(th, td) { height: auto; white-space: nowrap; padding: 0.25rem 0.5rem }
.panel :is(th, td):first-child { padding-left: 1rem }
.panel :is(th, td):last-child { padding-right: 1rem }
.counts:has(.shares) :is(th, td):last-child { width: 45% }
.examples :is(th, td):nth-last-child(2) { width: 100% }

/* On a phone, an example's context goes on a line of its own. */
@media (width < 760px) {
  .examples thead { display: none }
  .examples tr:has(.context) { display: grid; grid-template-columns: auto 1fr auto; padding: 0.375rem 1rem; border-bottom: 1px solid var(--border) }
  .panel .examples tr:has(.context) td { padding: 0 0.5rem 0 0; border: 0; box-shadow: none }
  .examples td:has(.context) { grid-area: 2 / 1 / 3 / 4 }
}

/* A study's examples have a column more, so they need that sooner. */
@media (width < 1200px) {
  .citations thead { display: none }
  .citations tr:has(.context) { display: grid; grid-template-columns: auto auto minmax(0, 1fr) auto; padding: 0.375rem 1rem; border-bottom: 1px solid var(--border) }
  .panel .citations tr:has(.context) td { padding: 0 0.5rem 0 0; border: 0; box-shadow: none }
  .citations td:nth-child(2)::before { content: "line " }
  .citations td:has(.context) { grid-area: 2 / 1 / 3 / 5 }
}

/* A phone has one part showing, above a row of tabs. */
.phone { display: flex; flex-direction: column; height: 100% }
.parts { flex: 1; position: relative; margin: 0; padding: 0 }
.parts > div { position: absolute; inset: 0 }
.halves { display: grid; grid-template: fit-content(55%) minmax(0, 1fr) / minmax(0, 1fr); gap: 1px; background: var(--border) }

.part-tabs { flex: none; gap: 0; margin: 0; border-top: 1px solid var(--border) }
.part-tabs [role="tab"] { flex: 1; justify-content: center; min-height: 3rem }

@media screen {
  .away { visibility: hidden }
}

@media print {
  .parts > div { position: static }
}

/* Only the title and the transcript are printed, so the panes round the transcript are undone. */
@media print {
  .app, main:has(#score), main :has(#score) {
    display: block !important;
    width: auto !important;
    height: auto !important;
    overflow: visible !important;
    contain: none !important;
    background: none;
  }

  main :has(#score) > :not(:has(#score), #score), .top-bar :is(h1, button), dialog { display: none !important }
  body { background: none }
  .top-bar { padding-inline: 0; margin-bottom: 1rem }
}
