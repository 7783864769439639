nav { display: flex; align-items: center; gap: 1.5rem; border-block-end: 1px solid var(--border) }

nav a {
  margin-block-end: -1px;
  padding-block: 0.6rem;
  border-block-end: 2px solid transparent;
  color: var(--muted-foreground);
  font-weight: 500;
  text-decoration: none;
}

nav a:hover, nav a[aria-current] { color: var(--foreground) }
nav a[aria-current] { border-color: var(--primary) }

@media print { nav { display: none } }
