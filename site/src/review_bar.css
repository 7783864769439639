.review-bar { position: sticky; top: calc(var(--look-bars) + 0.5rem); z-index: 2; padding: 0.6rem 1rem; box-shadow: 0 2px 10px #0001 }
.jumps { display: flex; flex: 1 1 5rem; gap: 0.3rem; min-width: 0; padding: 3px; overflow-x: auto }
.jumps a { flex: none; text-decoration: none }
.privacy { flex-wrap: nowrap }
