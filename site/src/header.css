header {
  z-index: 1;
  display: flex;
  align-items: start;
  gap: 0.5rem 0.75rem;
  padding: 1rem 1.25rem 0;
  pointer-events: none;
}

hgroup { flex: 1; min-width: 0 }
h1, h2, p, dl, dd { margin: 0; color: var(--ink) }
h1 { font: 700 0.75rem/1.4 var(--font-sans); letter-spacing: 0.14em; text-transform: uppercase }
h2 { font-size: 1.9rem; line-height: 1.15 }
#best { font-weight: 600 }

.score { display: flex; gap: 1rem; padding: 0.3rem 1rem; border-radius: 1rem; background: var(--paper) }
.score div { text-align: center }
dt { font-size: 0.7rem; line-height: 1.3; letter-spacing: 0.06em; text-transform: uppercase }
dd { font: 700 1.5rem/1.1 var(--font-heading); font-variant-numeric: lining-nums tabular-nums }
.over dd { color: var(--brace) }

nav { display: flex; gap: 0.4rem; pointer-events: auto }
nav button { width: 3.15rem; height: 3.15rem; border-radius: 1rem; background: var(--paper); font-size: 1.15rem }
nav button:hover { background: #fff }

nav :global(svg) { width: 1.35rem; height: 1.35rem }

/* A wide window has room for the scene between the two corners. */
@media (aspect-ratio > 3 / 2) and (width > 60rem) {
  header { height: 2.5rem }
}

@media (width < 44rem) {
  header { flex-wrap: wrap; justify-content: space-between; padding: 0.6rem 0.6rem 0 }
  hgroup { flex-basis: 100%; order: 1; text-align: center }
  h1 { font-size: 0.65rem }
  h2 { font-size: 1.4rem }
  p { font-size: 0.85rem }
}

/* A phone on its side needs all its height for the wall. */
@media (height < 30rem) {
  header { flex-flow: row; height: 0.5rem; padding: 0.5rem 0.5rem 0 }
  hgroup { flex-basis: 0; order: 0; text-align: start }
  h1 { font-size: 0.6rem }
  h2 { font-size: 1.1rem }
  p:not(#best) { display: none }
  nav { flex-direction: column }
}

@container style(--text: large) {
  header { gap: 8px; height: auto; padding: 8px 8px 0 }
  .score { gap: 12px; padding: 4px 10px; border-radius: 16px }
  nav { flex-direction: row; gap: 4px }
  nav button { width: var(--icon-button-size); height: var(--icon-button-size); min-height: 0; border-radius: 16px }
  nav :global(svg) { width: 24px; height: 24px }

  @media (orientation: portrait) {
    header { flex-wrap: wrap }
    hgroup { flex-basis: 100%; order: 1; text-align: center }
    p:not(#best) { display: block }
  }
}
