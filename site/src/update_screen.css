.reading { display: grid; grid-template-columns: minmax(0, 1fr); gap: 2rem; align-items: start }

@media (width >= 62rem) {
  .reading { grid-template-columns: minmax(0, 3fr) minmax(0, 5fr); gap: 2.5rem }
}

.update > header { align-items: start }
.pager { --gap: 0.4rem; margin-top: 0.4rem }
.since { color: var(--muted-foreground); font-size: 0.85rem }
.since.alarming { color: var(--warmer); font-weight: 600 }
