.stats { margin-block: 1.5rem 2rem }
.stats > div { padding-block-start: 0; border: 0 }
.row-link { color: var(--primary-text); font-weight: 600 }
form { margin-block-start: 2.5rem }
