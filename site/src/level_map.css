.map { width: min(52rem, 100vw - 1rem); max-width: none; padding-bottom: 0 }
.map[open] { display: flex; flex-direction: column }

/* Only the walls scroll, so Close stays in view. The padding leaves room for a focus ring. */
.walls {
  display: grid;
  grid-template-columns: minmax(0, 1fr);
  gap: 0.5rem;
  margin: -0.5rem -0.5rem 0;
  padding: 0.5rem 0.5rem 1.5rem;
  overflow-y: auto;
}

.year { display: grid; grid-template-columns: repeat(4, 1fr); gap: 0.5rem }

section {
  display: grid;
  grid-template-rows: auto repeat(3, 1fr);
  gap: 0.4rem;
  padding: 0.4rem;
  border-radius: 0.9rem;
  background: linear-gradient(var(--sky), var(--horizon) 55%, var(--near-grass));
}

h3 { margin: 0.1rem; color: #1c140e; font-size: 1.05rem; text-align: center; text-transform: capitalize }

.tile {
  display: grid;
  justify-items: center;
  align-content: start;
  gap: 0.15rem;
  padding: 0.5rem 0.25rem;
  border-radius: 0.6rem;
  background: #fffaf0d0;
  font-size: 0.9rem;
  text-align: center;
}

.tile:hover { background: #fff }
.tile[aria-current], .today[aria-current] { box-shadow: inset 0 0 0 3px var(--brace) }
.tile svg { width: 85%; height: 3.5rem }
.kept { padding: 0.05rem 0.5rem; border-radius: 1rem; background: var(--deep-blue); color: #fff; font-size: 0.85em; font-weight: 600 }
polygon { fill: #f0cf9a; stroke: #6b4226; stroke-width: 1.5; stroke-linejoin: round; vector-effect: non-scaling-stroke }

.today {
  display: flex;
  align-items: center;
  justify-content: center;
  gap: 1rem;
  width: 100%;
  padding: 0.6rem 0.9rem;
  border-radius: 0.9rem;
  background: linear-gradient(var(--sky), var(--horizon) 75%, var(--near-grass));
  color: #1c140e;
  text-align: start;
}

.today:hover { filter: brightness(1.06) }
.today svg { flex: none; width: 5.5rem; height: 4.5rem }
.facts { display: grid; justify-items: start; gap: 0.1rem }
.facts small { color: inherit }
.heading { display: flex; align-items: center; gap: 0.6rem; font: 700 1.4rem/1.2 var(--font-heading) }

/* The sheet opens at the wall that's being played, and Today stays in sight however far down that is. */
@media (height >= 30rem) {
  .walls { scroll-padding-top: 10rem }
  .daily { position: sticky; top: -0.5rem; z-index: 1; margin: -0.5rem -0.5rem 0; padding: 0.5rem; background: var(--paper) }
}

@media (width >= 66rem) {
  .map { width: min(72rem, 100vw - 1rem) }
  .walls { grid-template: auto 1fr / 21rem minmax(0, 1fr); column-gap: 1.25rem }
  .daily { position: static; margin: 0; padding: 0 }
  .year { grid-area: 1 / 2 / 3 }
}

@media (width < 44rem) {
  .year { grid-template-columns: 1fr }
  section { grid-template: auto 1fr / repeat(3, 1fr) }
  h3 { grid-column: 1 / -1 }
  .tile { font-size: 0.78rem }
}

/* A tile has its picture beside its words, and Today scrolls away, since it would cover too much. */
@container style(--text: large) {
  .map { width: min(52rem, 100vw - 16px) }
  .walls { margin: -8px -8px 0; padding: 8px 8px 16px; scroll-padding-top: 0 }
  .daily { position: static; margin: 0; padding: 0 }
  .year { grid-template-columns: 1fr }
  section { grid-template: none / repeat(auto-fit, minmax(min(10rem, 100%), 1fr)); gap: 6px; padding: 6px }
  h3 { grid-column: 1 / -1 }
  .tile { grid-template-columns: 72px 1fr; justify-items: start; gap: 0 8px; padding: 8px; text-align: start }
  .tile > svg { grid-row: span 4; align-self: center; width: 100%; height: 56px }
  .today { gap: 8px; padding: 8px }
  .today > svg { width: 56px; height: 56px }
  .heading { flex-wrap: wrap; gap: 0 8px; font-size: 1.15rem }
}
