.welcome {
  display: grid;
  grid-template-columns: minmax(0, 1fr);
  gap: 2rem 5rem;
  align-content: center;
  max-width: 68rem;
  min-height: 100dvh;
  margin-inline: auto;
  padding: 2rem 1.25rem;
}

h1 { margin-bottom: 1rem; font-size: clamp(2.4rem, 6vw, 3.8rem); line-height: 1.02 }
.pitch p { color: var(--muted-foreground); font-size: 1.2rem }

@media (width >= 56rem) {
  .welcome { grid-template-columns: minmax(0, 1fr) 23rem }
  .door { grid-area: 1 / 2 / 3; align-self: center }
}
