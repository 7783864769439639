.row { --gap: 0.5rem }
.standing { min-height: 1.85rem; font-size: 0.9em; font-weight: 500 }

.voice {
  display: grid;
  gap: 0.15rem;
  padding: 0.5rem 0.75rem;
  border: 1px solid var(--border);
  border-radius: var(--radius);
  background: var(--card);
}

.chosen { border-color: var(--primary); box-shadow: 0 0 0 1px var(--primary) }
.overruled { border-style: dashed; background: none; color: var(--muted-foreground) }
