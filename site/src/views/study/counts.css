.rows-by { display: flex; align-items: center; gap: 0.5rem; font-size: 0.8125rem; white-space: nowrap }
.rows-by select { width: auto; max-width: 10rem; min-height: 0; padding-block: 0.25rem; text-overflow: ellipsis }

.row-label { font-weight: 700 }
.not-given { font-weight: 400; font-style: italic }
.percent { display: inline-block; min-width: 3.5em; font-size: 0.875em; text-align: right; white-space: pre }
