.swinger { display: flex; align-items: center; gap: 0.5rem }
.swinger button { width: 2.75rem; height: 2.75rem; border-radius: 50% }
.gauge { flex: 1; min-width: 0; text-align: center; line-height: 1.1 }

.ruler { display: flex; height: 1.5rem; margin-bottom: 0.15rem }
.ruler span { display: grid; flex: 1; min-width: 0; place-content: center; place-items: center }
.ruler span::before, .ruler span::after { grid-area: 1 / 1; border-radius: 1rem }
.ruler span::before { content: ""; width: 2px; height: 3px; background: #cdbfa6 }
.ruler .free::before { height: 12px; background: #7a6650 }
.ruler .here::before { width: 7px; height: 22px; background: var(--deep-blue) }
.ruler .goal::after { content: ""; width: 13px; height: 13px; border: 3px solid #3b7d3f; background: var(--paper) }

.ruler-key { display: grid; grid-template-columns: 1.5rem 1fr; align-items: center; gap: 0.1rem 0.5rem; margin: 0.3rem 0 0 }
.ruler-key dt, .ruler-key dd, .ruler-key .ruler { margin: 0 }

@container style(--text: large) {
  .swinger { flex: 1 1 13rem; gap: 8px; min-width: 0; min-height: 3.1rem }
  .swinger button { width: var(--icon-button-size); height: var(--icon-button-size); min-height: 0 }
  .ruler { height: 24px }
}

/* Forced colors take away any background that isn't one of their own. */
@media (forced-colors: active) {
  .ruler span::before { width: 3px; background: CanvasText }
  .ruler .free::before { background: CanvasText }
  .ruler .here::before { width: 7px; background: Highlight }
}
