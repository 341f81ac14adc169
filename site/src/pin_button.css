.mine { color: var(--primary-text) }
.mine :global(svg) { fill: currentColor }
