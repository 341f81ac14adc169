.group { padding: 1rem; border-radius: var(--radius); background: var(--muted) }
.group.pinned { background: var(--selected) }
.group.vanishing { background: var(--warm-paper) }
.group > p { font-size: 0.875rem }
h2 { margin: 0; font-size: 1.15rem }

ul { padding: 0; list-style: none }
li { display: flex; align-items: start; gap: 0.75rem; margin: 0.85rem 0 0 }
li > div { display: grid; flex: 1; gap: 0.15rem }
button { border: 1px solid var(--border); background: var(--card) }
button:hover { border-color: var(--input) }
