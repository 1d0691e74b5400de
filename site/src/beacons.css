.beacons { fill: none; pointer-events: none }
.gold { stroke: var(--gold) }

/* A ring has room for a tag at 1.2 times its size, and then has to grow with it. */
.on-tag { scale: max(1, var(--tag-scale) / 1.2) }

@media (prefers-reduced-motion: no-preference) {
  circle { animation: pulse 700ms ease-in-out infinite alternate }
}

@keyframes pulse { to { scale: 1.18 } }
