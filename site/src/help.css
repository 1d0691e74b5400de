.help { width: min(48rem, 100vw - 1rem); max-width: none }
.parts { display: grid; grid-template-columns: 1fr 14rem; align-items: start; gap: 2rem }
ul { display: grid; gap: 0.7rem; margin: 0; padding: 0; list-style: none }
strong { color: var(--brace) }
.keys { margin: 0; font-size: 0.9rem }

@media (width < 44rem) {
  .parts { grid-template-columns: 1fr }
}

@container style(--text: large) {
  .help { width: min(48rem, 100vw - 16px) }
}
