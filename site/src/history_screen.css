.history { width: 100%; max-width: 44rem; margin-inline: auto }
ol { margin: 0; padding: 1.5rem; list-style: none }
li { position: relative; margin: 0; padding-bottom: 1.5rem }
li:last-child { padding-bottom: 0 }

.entry { isolation: isolate; display: grid; grid-template-columns: auto minmax(0, 1fr); gap: 1rem }
.entry > div { display: grid; gap: 0.2rem }
.when { color: var(--muted-foreground); font-size: 0.85rem; line-height: 1.5rem }
.renamed { font-size: 0.9rem; font-weight: 600 }
.news { font: 1.2rem/1.4 var(--font-heading) }
.silence { padding-inline-start: 2.5rem; color: var(--muted-foreground); font-style: italic }

/* The thread that runs down through the marks. */
.entry:not(:last-child)::before, .silence::before {
  content: "";
  position: absolute;
  z-index: -1;
  inset-block: 0;
  inset-inline-start: calc(0.75rem - 1px);
  border-inline-start: 2px solid var(--old-name);
}

.silence::before { z-index: 0; border-inline-start-style: dashed }
