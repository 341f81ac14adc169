.names { display: grid; grid-template-columns: repeat(auto-fit, minmax(min(14rem, 100%), 1fr)); gap: 1rem }
.marks { display: flex; flex-flow: row wrap; gap: 0.4rem; --dot-size: 1.15rem }

.marks label {
  position: relative;
  display: flex;
  align-items: center;
  gap: 0.4rem;
  padding: 0.4rem 0.8rem 0.4rem 0.5rem;
  border: 1px solid var(--border);
  border-radius: 2rem;
  cursor: pointer;
}

.marks label:hover { border-color: var(--mark) }
.marks label:has(:focus-visible) { outline: 2px solid var(--ring); outline-offset: 2px }

.marks label:has(:checked) {
  border-color: var(--mark);
  background: color-mix(in srgb, var(--mark) 12%, transparent);
  box-shadow: 0 0 0 1px var(--mark);
}

.marks :global(.field-error) { flex-basis: 100% }
footer { margin: 0; padding: 0; border: 0 }
