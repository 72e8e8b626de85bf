.source { display: block; max-width: 11rem; overflow: hidden; text-overflow: ellipsis; white-space: nowrap }
.tag { font: 0.8125rem var(--font-typed); color: var(--tag) }
