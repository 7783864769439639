.verdict { display: inline-flex; align-items: center; gap: 0.3rem; font-weight: 600 }
.verdict-keep { color: var(--keep) }
.verdict-change { color: var(--change) }
.verdict-cut { color: var(--cut) }
form { gap: 0.6rem; padding: 0.75rem; border: 1px solid var(--primary); border-radius: var(--radius); background: var(--card) }
[role=radiogroup] { gap: 1.25rem }
