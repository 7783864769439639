.choices { gap: 1.25rem; margin-block: 0.3rem }
textarea { min-height: 2.25rem }
.carrier { display: flex; align-items: center; gap: 0.75rem; font-weight: 400 }
.carrier input { width: 4.5rem }
.carried { overflow: hidden; font-family: var(--font-copy); text-overflow: ellipsis; white-space: nowrap }
