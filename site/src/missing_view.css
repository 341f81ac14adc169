.missing {
  margin-block: 0 1.75rem;
  padding: 1.1rem 1.25rem 1.25rem;
  border: 0;
  border-radius: 0.75rem;
  background: var(--warm-paper);
}

.title { display: flex; flex-wrap: wrap; align-items: baseline; gap: 0.1rem 0.9rem }
.title button { margin-inline-start: auto }
h2 { margin: 0; color: var(--warmer) }

ul {
  display: grid;
  grid-template-columns: repeat(auto-fit, minmax(min(18rem, 100%), 1fr));
  gap: 0.75rem;
  margin: 0.75rem 0 0;
  padding: 0;
  list-style: none;
}

li {
  display: grid;
  gap: 0.3rem;
  align-content: start;
  margin: 0;
  padding: 0.75rem 0.9rem;
  border: 1px dashed color-mix(in srgb, var(--warmer) 55%, transparent);
  border-radius: var(--radius);
  background: var(--card);
}

.name { display: flex; align-items: center; justify-content: space-between; gap: 0.5rem }
h3 { margin: 0; font-size: 1rem }
q { font: italic 1.1rem/1.3 var(--font-heading) }

/* On a phone the cards scroll sideways, so that they don't push the update off the screen. */
@media (width < 42rem) {
  ul { display: flex; overflow-x: auto; scroll-snap-type: x mandatory }
  li { flex: 1 0 86%; min-width: 0; scroll-snap-align: start }
}
