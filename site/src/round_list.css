ol { display: grid; gap: 1rem; padding: 0; list-style: none }
li { display: grid; grid-template-columns: 3rem minmax(0, 1fr); padding-block-start: 1rem; border-block-start: 1px solid var(--border); break-inside: avoid }
li > div { display: grid; gap: 0.3rem; max-width: 46rem }
.numeral { color: var(--muted-foreground); font-weight: 600 }
.comment { font-size: 1.05rem }

.quoted {
  margin-block-start: 0.2rem;
  padding-inline-start: 0.75rem;
  border-inline-start: 2px solid var(--border);
  color: var(--muted-foreground);
  font: 1rem/1.5 var(--font-copy);
}

.left-out { border-color: var(--change) }
