.cell {
  position: relative;
  isolation: isolate;
  display: grid;
  place-items: center;
  min-height: 2.1rem;
  --dot-size: 1.1rem;
}

/* Each cell draws the half of a stroke on either side of its middle. */
.cell::before, .cell::after {
  content: "";
  position: absolute;
  z-index: -1;
  top: calc(50% - 1px);
  width: 50%;
  height: 2px;
  print-color-adjust: exact;
}

.cell::before { inset-inline-start: 0 }
.cell::after { inset-inline-end: 0 }
.from-solid::before, .to-solid::after { background: var(--old-name) }

.from-dashed::before, .to-dashed::after {
  background: linear-gradient(90deg, var(--mark) 45%, transparent 0) 0 / 33.4% 100%;
  opacity: 0.7;
}

.unknown {
  display: grid;
  place-items: center;
  width: 1.25rem;
  height: 1.25rem;
  border: 1.5px dashed var(--mark);
  border-radius: 50%;
  background: var(--background);
  color: var(--mark);
  font-size: 0.75rem;
  font-weight: 700;
  line-height: 1;
}
