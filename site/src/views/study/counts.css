.rows-by { display: flex; align-items: center; gap: 0.5rem; font-size: 0.8125rem; white-space: nowrap }
.rows-by select { width: auto; max-width: 10rem; min-height: 0; padding-block: 0.25rem; text-overflow: ellipsis }

.row-label { display: block; width: max-content; max-width: min(14rem, 30vw); font-weight: 700; white-space: normal; overflow-wrap: anywhere }
.not-given { font-weight: 400; font-style: italic }
.percent { display: inline-block; min-width: 3.5em; font-size: 0.875em; text-align: right; white-space: pre }

/* In a narrow window, a percentage goes under its count. */
@media (width < 1000px) {
  .percent { display: block; min-width: 0; white-space: nowrap }
}
