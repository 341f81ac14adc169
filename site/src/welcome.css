.welcome { display: grid; grid-template-columns: minmax(0, 1fr); gap: 2rem 5rem; align-content: center; max-width: 68rem; min-height: 100dvh; margin-inline: auto; padding: 2rem 1.25rem }
h1 { margin-bottom: 1rem; font-size: clamp(2.4rem, 6vw, 3.8rem); line-height: 1.02 }
.pitch p { color: var(--muted-foreground); font-size: 1.2rem }

figure { margin: 0; padding: 1.25rem; border-radius: 0.75rem; background: var(--warm-paper) }
.example { display: grid; grid-template-columns: auto minmax(0, 1fr); column-gap: 0.5rem; align-items: center; font-size: 0.9rem }
figcaption { margin-top: 1rem; color: var(--muted-foreground); font-size: 0.95rem }
q { display: block; margin-bottom: 0.25rem; color: var(--foreground); font: italic 1.3rem/1.3 var(--font-heading) }

@media (width >= 56rem) {
  .welcome { grid-template-columns: minmax(0, 1fr) 23rem }
  .door { grid-area: 1 / 2 / 3; align-self: center }
}
