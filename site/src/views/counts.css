.shares { display: flex; gap: 2px; min-width: 4rem; height: 1.25rem }

.share {
  container-type: inline-size;
  flex-basis: 0;
  overflow: hidden;
  border-radius: 3px;
  font-size: 0.75rem;
  line-height: 1.25rem;
  text-align: center;
  white-space: nowrap;
}

/* A sliver has no room for its label, which is then only in its tooltip. */
@container (width < 2.6rem) {
  .share span { opacity: 0 }
}

.shade-1 { background: light-dark(#0f6e72, #5bbcbc); color: light-dark(#fff, #0b2223) }
.shade-2 { background: light-dark(#bfe3df, #27504f) }
.shade-3 { background: light-dark(#54478c, #b3a6e8); color: light-dark(#fff, #1b1533) }
.shade-4 { background: light-dark(#ded7f2, #453b6b) }
.shade-5 { background: light-dark(#ddd6c8, #4d483e) }

.footnote button { font-size: inherit }
