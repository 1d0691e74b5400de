/* The look would fade a tag that takes no press, but a showing needs it to be read. */
.tag { cursor: ew-resize; outline: none; color: var(--ink); opacity: 1 }
.sized { scale: var(--tag-scale) }
.face { transition: scale 150ms }
.disc { fill: var(--paper); stroke: #4a2c17; stroke-width: 2.5 }
.ring { fill: transparent; stroke-width: 4 }
.tag:focus-visible .ring { stroke: var(--gold) }

text { fill: currentColor; font-size: 20px; font-weight: 700; text-anchor: middle }
text.long { font-size: 15px; translate: 0 -2px }
.arrow { fill: currentColor }
.tick { fill: none; stroke: currentColor; stroke-width: 4; stroke-linecap: round; stroke-linejoin: round }

.done { color: #fff }
.done .disc { fill: #3b7d3f }
.done .face { scale: 0.75 }

.lit { color: #fff }
.lit .disc { fill: var(--deep-blue); stroke: #fff }
