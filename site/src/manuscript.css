.sheet { padding: 0; list-style: none; overflow: clip }

li {
  display: grid;
  grid-template-columns: 2rem minmax(0, 1fr) minmax(0, 1fr);
  gap: 0.75rem 1rem;
  padding: 1.25rem;
  outline: none;
  scroll-margin-top: 7rem;
}

li + li { border-block-start: 1px solid var(--border) }
.numeral { color: var(--muted-foreground); font: 600 0.9rem/1.85rem var(--font-sans); text-align: center }
.copy { max-width: 42rem; padding-inline-end: 1rem; font: 1.2rem/1.85rem var(--font-copy) }
.margin { display: grid; gap: 0.6rem; align-content: start }
.struck .copy { color: var(--muted-foreground); text-decoration: line-through 1px var(--cut) }
.unsettled { background: light-dark(#fff8e8, #2b2416); box-shadow: inset 3px 0 var(--change) }

.no-margin { padding-block: 1rem }
.no-margin li { grid-template-columns: 2rem minmax(0, 1fr); padding-block: 0.6rem; border: 0 }
.no-margin .margin { display: none }

@media screen and (width < 48rem) {
  li { grid-template-columns: 1.6rem minmax(0, 1fr); column-gap: 0.5rem; padding: 1rem 0.85rem }
  .copy { padding: 0 }
  .margin { grid-column: 1 / -1 }
}
