.tray {
  z-index: 1;
  display: grid;
  grid-template-columns: auto auto;
  justify-content: space-between;
  align-items: center;
  gap: 0.5rem 1.5rem;
  justify-self: center;
  width: min(46rem, 100% - 1rem);
  height: 7.25rem;
  margin-bottom: 0.75rem;
  padding: 0.6rem 1rem;
  border-radius: 1rem;
  background: var(--paper);
  box-shadow: 0 0.4rem 1.5rem #3324192e;
}

.message { grid-column: 1 / -1; margin: 0; text-align: center; line-height: 1.3 }
.message.refused { color: #b00d26; font-weight: 600 }

.swinger { display: flex; align-items: center; gap: 0.5rem }
.swinger button { width: 2.75rem; height: 2.75rem; border-radius: 50% }
.gauge { flex: 1; width: 15rem; text-align: center; line-height: 1.1 }

.ruler { display: flex; height: 1.5rem; margin-bottom: 0.15rem }
.ruler span { display: grid; flex: 1; min-width: 0; place-content: center; place-items: center }
.ruler span::before, .ruler span::after { grid-area: 1 / 1; border-radius: 1rem }
.ruler span::before { content: ""; width: 2px; height: 3px; background: #cdbfa6 }
.ruler .free::before { height: 12px; background: #7a6650 }
.ruler .here::before { width: 7px; height: 22px; background: #1259b8 }
.ruler .goal::after { content: ""; width: 13px; height: 13px; border: 3px solid #3b7d3f; background: var(--paper) }
