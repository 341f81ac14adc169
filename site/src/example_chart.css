figure { margin: 0; padding: 1.25rem; border-radius: 0.75rem; background: var(--warm-paper) }

.example {
  display: grid;
  grid-template-columns: auto minmax(0, 1fr);
  column-gap: 0.5rem;
  align-items: center;
  font-size: 0.9rem;
}

figcaption { margin-top: 1rem; color: var(--muted-foreground); font-size: 0.95rem }

q {
  display: block;
  margin-bottom: 0.25rem;
  color: var(--foreground);
  font: italic 1.3rem/1.3 var(--font-heading);
}
