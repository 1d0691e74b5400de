line { stroke-linecap: round }

.outline polygon { fill: #fff; opacity: 0.42 }
.outline line { stroke: var(--outline); stroke-width: 3; stroke-dasharray: 1 8 }

.brace { fill: var(--brace) }

.edge { stroke: #4a2c17; stroke-width: 14 }
.wood { stroke: #dfa862; stroke-width: 10 }
.pin { fill: #4a2c17; pointer-events: none }
