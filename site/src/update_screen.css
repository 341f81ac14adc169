.reading { display: grid; grid-template-columns: minmax(0, 1fr); gap: 2rem; align-items: start }

@media (width >= 62rem) {
  .reading { grid-template-columns: minmax(0, 3fr) minmax(0, 5fr); gap: 2.5rem }
}

.update > header { display: grid; grid-template-columns: 1fr auto; align-items: start; margin: 0 }
.update hgroup p { margin-top: 0.25rem }
.pager { --gap: 0.4rem; margin-top: 0.4rem }
.since { color: var(--muted-foreground); font-size: 0.85rem }
.since.alarming { color: var(--warmer); font-weight: 600 }
.nothing-yet { max-width: 38rem; margin: 2rem auto 0 }
