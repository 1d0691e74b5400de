.tray {
  z-index: 1;
  display: grid;
  grid-template-columns: minmax(0, 22rem) auto;
  justify-content: space-between;
  align-items: center;
  gap: 0.5rem 1.5rem;
  justify-self: center;
  width: min(46rem, 100% - 1rem);
  min-height: 7.25rem;
  margin-bottom: 0.75rem;
  padding: 0.6rem 1rem;
  border-radius: 1rem;
  background: var(--paper);
  box-shadow: 0 0.4rem 1.5rem #3324192e;
}

.lines { display: grid; grid-column: 1 / -1; text-align: center }
.lines p, .lines small { margin: 0; line-height: 1.3 }
#first-advice { font-weight: 700 }
.message.refused { color: #b00d26; font-weight: 600 }

.buttons { display: flex; justify-content: center; gap: 0.5rem }
.buttons button { min-height: 2.75rem }

.step { margin-right: 0.4em; font: 700 1.25rem/1 var(--font-heading); font-variant-numeric: lining-nums }
progress { justify-self: center; width: 80% }
.three { align-self: end }
#show-how { min-width: 8.5rem }
.only-stop button:not(#show-how) { visibility: hidden }

.result { display: flex; justify-content: center; font-size: 2.5rem; animation: pop 500ms ease-out }
@keyframes pop { 0% { scale: 0 } 70% { scale: 1.2 } }

@media (width < 44rem) and (height >= 30rem) {
  .tray { grid-template: 1fr 2.75rem 2.75rem / 1fr; min-height: 11.25rem; margin-bottom: 0.5rem }
  .lines p { font-size: 0.9rem }
  .buttons button { flex: 1 }
  .step { display: block; margin: 0 0 0.25rem }

  /* Three buttons fit only without their icons. */
  .three button { flex: auto; padding-inline: 0.25rem }
  .three :global(svg) { display: none }
  #show-how { flex: 0 0 38%; min-width: 0 }
}

@media (height < 30rem) {
  .tray { gap: 0 0.5rem; min-height: 4.75rem; margin-bottom: 0.25rem; padding: 0.25rem 0.5rem }
  .lines p { font-size: 0.8rem }
  .step { font-size: 1rem }
  .buttons button { min-height: 2.25rem; padding-inline: 0.5rem }
}

@container style(--text: large) {
  .tray { display: flex; flex-wrap: wrap; gap: 8px; width: min(46rem, 100% - 16px); margin-bottom: 8px; padding: 10px }

  /* There's room for the longest message, so that the buttons stay put when it changes. */
  .lines { flex-basis: 100%; align-content: center; min-height: calc(var(--lines) * 1.2rem); --lines: 3 }
  .lines p { font-size: 0.9rem }
  @media (width < 27rem) { .lines { --lines: 4 } }
  @media (width < 19rem) { .lines { --lines: 5 } }
  @media (width < 15rem) { .lines { --lines: 6 } }

  .result, progress { flex: 1 1 11rem; min-width: 0 }
  .result { font-size: 2rem }
  progress { height: 0.5rem; margin: 0.75rem 0 }

  .buttons { flex: auto; flex-wrap: wrap; gap: 8px }
  .buttons button { flex: auto; min-height: 2.25rem; padding-inline: 8px }
  .buttons :global(svg) { display: none }
  #show-how { flex: 1 0 auto; width: 7.5rem; min-width: 0 }
}
