.occupied { fill: white; fill-opacity: 0.16; stroke: var(--ink); stroke-width: 0.8 }

.hop { fill: none; stroke: var(--ink); stroke-width: 1.8; stroke-linecap: round; stroke-dasharray: 0.5 5 }
.hop.done { stroke-width: 2.2; stroke-dasharray: none }
.stop { fill: var(--night); stroke: var(--ink); stroke-width: 1.5 }

.halo { fill: var(--ink); opacity: 0.28 }
.disc { fill: var(--ink); stroke: var(--night); stroke-width: 2 }
.letter { fill: var(--night); font-size: 15px; font-style: italic; text-anchor: middle }

.caption { fill: color-mix(in srgb, var(--ink) 40%, white) }

/* When the two roots meet, f shows as a ring round g. */
.form-f .disc { r: 13px }
.form-g .disc { r: 9.5px; stroke-width: 1 }
.form-g .halo { opacity: 0.12 }
.form-g .letter { translate: 0 -2px }
