.meter { display: grid; min-width: 14rem }
.pips { display: flex; gap: 4px; height: 0.5rem; margin-block-end: 0.45rem }
.pip { flex: 1; border-radius: 1rem; background: var(--border) }
.pip.left { background: var(--primary) }
.spent strong { color: var(--change) }
small { color: var(--muted-foreground) }

@media (width < 36rem) { .meter { width: 100% } }
