.line {
  display: grid;
  grid-template-columns: auto minmax(0, 1fr);
  gap: 0.85rem;
  padding-inline-start: 4px;
}

.body { display: grid; gap: 0.3rem; justify-items: start }
.heading { display: flex; flex-wrap: wrap; align-items: baseline; gap: 0.15rem 0.6rem }
h3 { margin: 0; font-family: var(--font-sans); font-size: 1rem; line-height: 1.5rem }
.news { font-family: var(--font-heading); font-size: 1.1rem; line-height: 1.4 }

.ask { display: flex; gap: 0.4rem; color: var(--primary-text); font-size: 0.875rem }
.ask :global(svg) { flex: none; margin-top: 0.15rem }

.good-news { display: grid; gap: 0.5rem }
.share { height: 0.5rem; overflow: hidden; border-radius: 1rem; background: var(--old-name) }
.share div { height: 100%; background: var(--new-name) }
