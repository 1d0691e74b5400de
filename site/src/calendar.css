.calendar { display: grid; align-content: start; gap: 0.3rem; width: 100%; max-width: 26rem; margin-inline: auto }
.months { display: flex; align-items: center; justify-content: space-between }
.months button { width: 2.75rem; height: 2.75rem; border-radius: 50% }
h3 { margin: 0; font-size: 1.05rem }

/* Every month takes the room of the longest, so that the buttons stay where they are. */
.days { display: grid; grid-template: auto repeat(6, 2.75rem) / repeat(7, minmax(0, 1fr)); gap: 0.15rem; text-align: center }

.day, .later { display: grid; place-content: start center; justify-items: center; padding: 0.3rem 0 0 }
.day { position: relative; border-radius: 0.5rem; background: #f1e6cd; font-weight: 600 }
.day:hover { background: #fff }
.day[aria-current] { box-shadow: inset 0 0 0 2px var(--brace) }
.day :global(.stars) { font-size: 0.7rem }
.later { color: #9a8c74 }

.unfinished { width: 0.55rem; height: 0.55rem; border-radius: 50%; background: var(--deep-blue) }
.day .unfinished { position: absolute; top: 0.2rem; right: 0.2rem }
.legend { display: flex; align-items: center; justify-content: center; gap: 0.4rem }

/* Seven days have to fit across, so their names and stars grow only as far as that allows. */
@container style(--text: large) {
  .months button { width: var(--icon-button-size); height: var(--icon-button-size); min-height: 0 }
  h3 { text-align: center }
  .days { gap: 2px }
  .days small { font-size: min(var(--small), 4.6vw) }
  .day, .later { gap: 0.2rem; padding-top: 10px; line-height: 1.2 }
  .day :global(.stars) { font-size: min(0.6rem, 3vw) }
  .day .unfinished { top: 2px; right: 2px; width: 9px; height: 9px }
}

@media (forced-colors: active) {
  .unfinished { background: CanvasText }
}
