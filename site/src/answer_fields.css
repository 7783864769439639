select { width: auto; margin-block-start: 0.3rem }
textarea { width: 100%; min-height: 2.25rem }
input { width: 4.5rem }
.forecast { display: grid; grid-template-columns: minmax(0, 1fr); gap: 0.6rem }
.forecast .row { gap: 0 0.6rem }
.excerpt { display: -webkit-box; -webkit-box-orient: vertical; -webkit-line-clamp: 1; width: fit-content; overflow: hidden; font-family: var(--font-copy) }
