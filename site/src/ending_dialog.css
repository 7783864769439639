.ending { width: 42rem }
.unsaved { font-weight: 600 }

@media screen {
  .ending[open], form { display: flex; flex-direction: column; min-height: 0 }
  form, .cost { gap: 0.75rem }
  .unsaved { flex: none; max-height: 30dvh; overflow-y: auto }
  footer { padding: 0; border: 0 }

  /* The padding leaves room for focus rings, which a box that scrolls would clip. */
  .details { margin: -4px -4px 0; padding: 4px 4px 1rem; overflow-y: auto; border-block-end: 1px solid var(--border) }
}
