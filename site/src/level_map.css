.map { width: min(52rem, 100vw - 1rem); max-width: none }

.year { display: grid; grid-template-columns: repeat(4, 1fr); gap: 0.5rem }

section {
  display: grid;
  grid-template-rows: auto repeat(3, 1fr);
  gap: 0.4rem;
  padding: 0.4rem;
  border-radius: 0.9rem;
  background: linear-gradient(var(--sky), var(--horizon) 55%, var(--near-grass));
}

h3 { margin: 0.1rem; color: #1c140e; font-size: 1.05rem; text-align: center; text-transform: capitalize }

.tile {
  display: grid;
  justify-items: center;
  align-content: start;
  gap: 0.15rem;
  padding: 0.5rem 0.25rem;
  border-radius: 0.6rem;
  background: #fffaf0d0;
  font-size: 0.9rem;
  text-align: center;
}

.tile:hover { background: #fff }
.tile[aria-current] { box-shadow: inset 0 0 0 3px var(--brace) }
.tile svg { width: 85%; height: 3.5rem }
.kept { padding: 0.05rem 0.5rem; border-radius: 1rem; background: #1259b8; color: #fff; font-size: 0.85em; font-weight: 600 }
polygon { fill: #f0cf9a; stroke: #6b4226; stroke-width: 1.5; stroke-linejoin: round; vector-effect: non-scaling-stroke }

@media (width < 44rem) {
  .year { grid-template-columns: 1fr }
  section { grid-template: auto 1fr / repeat(3, 1fr) }
  h3 { grid-column: 1 / -1 }
  .tile { font-size: 0.78rem }
}
