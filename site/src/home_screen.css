.companies {
  display: grid;
  grid-template-columns: repeat(auto-fill, minmax(min(20rem, 100%), 1fr));
  gap: 1rem;
  padding: 0;
  list-style: none;
}

.company { position: relative; display: grid; gap: 0.35rem; align-content: start }
.company:hover { border-color: var(--ring) }
.company h2 { margin: 0; font-size: 1.5rem }
.company a { color: inherit; text-decoration: none }

/* The link covers its whole card. */
.company a::after { content: ""; position: absolute; inset: 0 }

.invitation { background: var(--selected) }
section { border-top: 1px solid var(--border) }
.first-visit { max-width: 38rem; font-size: 1.1rem }
