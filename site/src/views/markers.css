.pin { fill: var(--chalk) }
.halo { fill: var(--ink); opacity: 0.28 }
.disc { fill: var(--ink); stroke: var(--night); stroke-width: 2 }
.arrow { fill: var(--ink); stroke: var(--night) }
.letter { fill: var(--night); font-size: 15px; font-style: italic; text-anchor: middle }
.form-g .letter { translate: 0 -2px }

/* A wide outline breaks off any route that passes behind. */
.caption { fill: color-mix(in srgb, var(--ink) 40%, white); stroke-width: 8 }
