.update > header { align-items: start }
.pager { --gap: 0.4rem; margin-top: 0.4rem }
.since { color: var(--muted-foreground); font-size: 0.85rem }
.since.alarming { color: var(--warmer); font-weight: 600 }
