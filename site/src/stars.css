.stars { display: inline-flex; gap: 0.1em; color: #c4b59a }
.stars span { display: flex }
.stars :global(svg) { width: 1em; height: 1em }
.earned { color: #a86a00 }
.earned :global(svg) { fill: var(--gold) }
