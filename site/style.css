@import "stet/look";

@palette { color: #7a3e9d; gray: warm; buttons: ink }

:root {
  --font-heading: "Iowan Old Style", Charter, "Palatino Linotype", Georgia, "Liberation Serif", serif;
  --font-size: 15px;
  --warmer: light-dark(#b93d0a, #fb923c);
  --unchanged: light-dark(#736b64, #a8a29e);
  --cooler: light-dark(#1d6fb8, #7db9f0);
  --won: light-dark(#17794a, #5fd39a);
  --lost: light-dark(#3b3531, #d6d3d1);
  --new-name: light-dark(#8347ad, #c9a2e8);
  --old-name: light-dark(#cfc6bc, #5d554e);
  --selected: light-dark(#f5edfa, #2c2235);
  --warm-paper: light-dark(#fff1e2, #2b2018);
}

/* Whatever is drawn for a mark takes its color from --mark. */
.mark-warmer { --mark: var(--warmer) }
.mark-unchanged { --mark: var(--unchanged) }
.mark-cooler { --mark: var(--cooler) }
.mark-won { --mark: var(--won) }
.mark-lost { --mark: var(--lost) }

.standing-vanished_warming { background: var(--warm-paper); color: var(--warmer) }

/* A prospect's name, as a link to its history. */
a.prospect { color: inherit; text-decoration: none }
a.prospect:hover { text-decoration: underline }

/* Another name that a prospect has had. */
.also { display: block; color: var(--muted-foreground); font-size: 0.85rem; font-weight: 400 }

h1 { font-size: 2.1rem; letter-spacing: -0.015em }
h2 { font-family: var(--font-heading); font-size: 1.35rem }
:where(main, dialog) :where(div, li, form, section) > p { margin-block: 0 }
main, .toasts { overflow-wrap: anywhere }
button, th, .badge { overflow-wrap: normal }

.brand { min-width: 0; font-family: var(--font-heading); font-size: clamp(0.95rem, 4vw, 1.15rem) }

.brand span, .user-name {
  max-width: 18rem;
  overflow: hidden;
  text-overflow: ellipsis;
  white-space: nowrap;
}

/* A main column with a narrower one beside it, which goes below on a phone. */
.with-aside { display: grid; grid-template-columns: minmax(0, 1fr); gap: 2rem; align-items: start }
@media (width >= 56rem) {
  .with-aside { grid-template-columns: minmax(0, 1fr) 23rem; gap: 3rem }
}

/* A row of the chart, with a column for each update. */
.track {
  display: grid;
  grid-auto-flow: column;
  grid-auto-columns: minmax(0, 4.5rem);
  align-self: stretch;
}

.track > .selected { background: var(--secondary) }

.lines { margin: 0; padding: 0; list-style: none }
.lines > li { margin: 0; padding-block: 0.9rem; border-top: 1px solid var(--border) }

/* Stet gives the class "draft" to its note on a correction that it keeps. The note only has a button
   when there's something for the founder to decide, and then it should stand out. */
.draft:has(button) {
  display: grid;
  gap: 0.5rem;
  justify-items: start;
  padding: 0.75rem 1rem;
  border-radius: var(--radius);
  background: var(--warm-paper);
}

.short-form { max-width: 30rem }

/* One labeled field, with its button beside it. */
.inline-form { display: grid; grid-template-columns: 1fr auto; gap: 0.5rem; align-items: start }
.inline-form > button { margin-top: calc(1lh + 6px) }
.inline-form > .form-error { grid-column: 1 / -1 }

.sign-in { width: 100%; max-width: 24rem; margin-inline: auto }
.signed-out { visibility: hidden }
.sign-in-again { width: 26rem; border: 0; background: none; box-shadow: none }
.sign-in-again[open] { display: grid; gap: 1rem }
.sign-in-again > .row { order: -1 }
.sign-in-again::backdrop { background: var(--background) }
fieldset[name=code] { display: contents }
