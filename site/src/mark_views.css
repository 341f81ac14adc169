.dot {
  display: inline-grid;
  flex: none;
  place-items: center;
  width: var(--dot-size, 1.5rem);
  height: var(--dot-size, 1.5rem);
  border-radius: 50%;
  background: var(--mark);
  color: var(--background);
  print-color-adjust: exact;
}

.dot :global(svg) { width: 66%; height: 66%; stroke-width: 3 }

/* A square ends a prospect's story. */
.dot.mark-won, .dot.mark-lost { border-radius: 22% }
.dot.new { box-shadow: 0 0 0 2px var(--background), 0 0 0 3.5px var(--new-name) }

.word { color: var(--mark); font-size: 0.85rem; font-weight: 600 }
