.beside { display: grid; gap: 0.15rem; padding: 0.5rem 0.75rem; border-radius: var(--radius); background: var(--muted) }
.beside .row { --gap: 0.5rem }
.unmet { box-shadow: inset 3px 0 var(--change) }
.why { font-weight: 500; white-space: normal }
.dropped { border-color: var(--change) }
