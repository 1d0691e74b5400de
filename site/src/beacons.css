.beacons { fill: none; pointer-events: none }
.gold { stroke: var(--gold) }

@media (prefers-reduced-motion: no-preference) {
  circle { animation: pulse 700ms ease-in-out infinite alternate }
}

@keyframes pulse { to { scale: 1.18 } }
