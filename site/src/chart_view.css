.chart { container-type: inline-size }
hgroup { margin-bottom: 0.75rem }
ul { margin: 0; padding: 0; list-style: none }

h3 {
  margin: 0.6rem 0 0.15rem;
  padding-top: 0.6rem;
  border-top: 1px solid var(--border);
  color: var(--muted-foreground);
  font: 600 0.72rem/1.5 var(--font-sans);
  letter-spacing: 0.06em;
  text-transform: uppercase;
}

h3.vanished_warming { color: var(--warmer) }

/* A name, its track, and room for a pin. */
.chart-row {
  display: grid;
  grid-template-columns: 10.5rem minmax(0, 1fr) 2rem;
  align-items: center;
  margin: 0;
}

li.chart-row:hover { background: var(--muted) }
.name { display: grid; padding: 0.15rem 0.5rem 0.15rem 0; font-size: 0.9rem; line-height: 1.2 }
.name :global(.also) { font-size: 0.75rem }
.pinned { color: var(--primary-text); font-size: 0.75rem }

@container (width < 33rem) {
  .chart-row { grid-template-columns: minmax(0, 1fr) auto; padding-top: 0.35rem }
  li + li { border-top: 1px solid var(--secondary) }
  .chart-row > :global(.track) { grid-area: 2 / 1 / 3 / 3 }
}

.column {
  display: grid;
  grid-template-columns: minmax(0, 1fr);
  justify-items: center;
  border-radius: 6px;
  color: var(--muted-foreground);
  text-decoration: none;
}

.column:hover { background: var(--muted) }
.column.selected { color: var(--foreground); font-weight: 700 }

.plot {
  box-sizing: content-box;
  display: flex;
  flex-direction: column;
  justify-content: end;
  align-items: center;
  width: 100%;
  height: 4.5rem;
  padding-top: 1.4rem;
}

.percent { color: var(--new-name); font-size: min(0.66rem, 3cqi); white-space: nowrap }

.bar {
  display: flex;
  flex: none;
  flex-direction: column;
  width: min(62%, 1.5rem);
  overflow: hidden;
  border-radius: 3px 3px 0 0;
}

.new { background: var(--new-name); print-color-adjust: exact }
.old { background: var(--old-name); print-color-adjust: exact }

.update-number {
  width: 100%;
  padding-block: 0.2rem;
  border-top: 1px solid var(--input);
  font-size: 0.8rem;
  text-align: center;
  white-space: nowrap;
}

.bar-key { display: grid; gap: 0.1rem; font-size: 0.9rem }
.bar-key small { color: var(--muted-foreground) }

.swatch {
  display: inline-block;
  width: 0.65rem;
  height: 0.65rem;
  margin-inline-end: 0.4rem;
  border-radius: 2px;
}

.legend {
  display: flex;
  flex-wrap: wrap;
  gap: 0.3rem 1rem;
  margin-top: 0.75rem;
  padding-top: 0.9rem;
  border-top: 1px solid var(--border);
  color: var(--muted-foreground);
  font-size: 0.8rem;
  --dot-size: 0.95rem;
}

.legend > span { display: flex; align-items: center; gap: 0.35rem }
.ring { width: 1rem; height: 1rem; border: 1.5px solid var(--new-name); border-radius: 50% }
.terms { margin-top: 0.6rem; color: var(--muted-foreground); font-size: 0.8rem }
