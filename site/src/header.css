header {
  z-index: 1;
  display: flex;
  align-items: start;
  gap: 0.5rem 0.75rem;
  padding: 1rem 1.25rem 0;
  pointer-events: none;
}

hgroup { flex: 1; min-width: 0 }
h1, h2, p, dl, dd { margin: 0; color: var(--ink) }
h1 { font: 700 0.75rem/1.4 var(--font-sans); letter-spacing: 0.14em; text-transform: uppercase }
h2 { font-size: 1.9rem; line-height: 1.15 }

.score { display: flex; gap: 1rem; padding: 0.3rem 1rem; border-radius: 1rem; background: var(--paper) }
.score div { text-align: center }
dt { font-size: 0.7rem; line-height: 1.3; letter-spacing: 0.06em; text-transform: uppercase }
dd { font: 700 1.5rem/1.1 var(--font-heading); font-variant-numeric: lining-nums tabular-nums }
.over dd { color: var(--brace) }

nav { display: flex; gap: 0.4rem; pointer-events: auto }
nav button { width: 3.15rem; height: 3.15rem; border-radius: 1rem; background: var(--paper); font-size: 1.15rem }
nav button:hover { background: #fff }

/* A wide window has room for the scene between the two corners. */
@media (aspect-ratio > 3 / 2) and (width > 60rem) {
  header { height: 2.5rem }
}

@media (width < 40rem) {
  header { padding: 0.75rem 0.75rem 0 }
  h1 { font-size: 0.65rem }
  h2 { font-size: 1.35rem }
  p { font-size: 0.85rem }
}
