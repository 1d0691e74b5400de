line { stroke-linecap: round }

.outline polygon { fill: #fff; opacity: 0.42 }
.outline line { stroke: var(--outline); stroke-width: 3; stroke-dasharray: 1 8 }

.edge { stroke: #4a2c17; stroke-width: 14 }
.wood { stroke: #dfa862; stroke-width: 10 }
.pin { fill: #4a2c17; pointer-events: none }

.cell { fill: var(--lit); fill-opacity: 0; transition: fill-opacity 120ms; pointer-events: none }
.cell.lit { fill-opacity: 0.2 }

/* The wide border keeps the stripes in sight when the diamond is almost flat. */
.jam { fill: url(#stripes); stroke: url(#stripes); stroke-width: 36; stroke-linejoin: round; pointer-events: none }

.slats { cursor: ew-resize }
.reach { stroke: transparent; stroke-width: 26 }
.wood, .edge { transition: stroke 120ms }
.lit .wood { stroke: var(--lit) }
.lit .edge { stroke: #0c2f5e }

/* A finished wall is left alone, and one that's round a door gets its felt. */
:global(.solved) .wall, :global(.showing) .wall { pointer-events: none }
:global(.solved) .outline { opacity: 0; transition: opacity 400ms }
:global(.solved.doorway) .cell { fill: #fdf6e3; fill-opacity: 1; transition: fill-opacity 900ms }
