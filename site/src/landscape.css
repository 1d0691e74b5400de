.sun { fill: var(--sun) }
.halo { fill: var(--sun); opacity: 0.25 }
.cloud { fill: #fff; opacity: var(--cloud-opacity) }
.peaks { fill: var(--peaks) }
.snow { fill: #fff; opacity: 0.7 }
.hills { fill: var(--hills) }
.grass { fill: var(--grass) }
.near-grass { fill: var(--near-grass) }
.tuft { fill: none; stroke: var(--tuft); stroke-width: 2; stroke-linecap: round }
.felt { fill: #f7f0e0 }
.rope { stroke: #b9a988; stroke-width: 1.5 }
.far-door { fill: #d9622b }

/* Once the cart is loaded, the grass goes by at the speed of its wheel. */
@media (prefers-reduced-motion: no-preference) {
  :global(.solved.cart) .passing { animation: pass 28.8s 600ms linear infinite }
}

@keyframes pass { to { translate: -1900px 0 } }
