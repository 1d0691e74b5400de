path, circle { stroke-linecap: round; stroke-linejoin: round }

.shadow { fill: #000; opacity: 0.14 }
.timber { fill: none; stroke: #6b4226; stroke-width: 8 }
.spoke { stroke: #8a5a33; stroke-width: 4 }
.bed { fill: #2f6690; stroke: #1d3f5a; stroke-width: 2 }
.trim { stroke: #f6d37a; stroke-width: 4; stroke-dasharray: 0 11 }

.yak { fill: #3d2c26 }
.yak-legs { stroke: #2b1e1a; stroke-width: 11 }
.blanket { fill: #d9622b }
.horn { fill: #f4ead2 }
.muzzle { fill: #a8917f }

.door-frame { fill: #8f3a1a }
.firelight { fill: #ffd985 }
.door-wood { fill: #e57a2e }
.door-panel { fill: #2f6690 }
.door-paint { fill: none; stroke: #f6d37a; stroke-width: 1.8 }

.door-leaf { transform-origin: -29px 0 }
:global(.solved) .door-leaf { scale: 0.2 1; transition: scale 900ms 500ms }

@media (prefers-reduced-motion: no-preference) {
  :global(.solved) .wheel { animation: roll 4s 600ms linear infinite }
  :global(.solved) .yak-head { animation: nod 500ms 600ms ease-in-out infinite alternate }
  :global(.solved) .yak-legs { animation: stride 500ms 600ms ease-in-out infinite alternate }
  :global(.solved) .other-pair { animation-direction: alternate-reverse }
}

.yak-legs { transform-origin: 0 -36px }
@keyframes roll { to { rotate: 1turn } }
@keyframes nod { to { translate: 0 3px } }
@keyframes stride { from { transform: skewX(-18deg) } to { transform: skewX(18deg) } }
