.occupied { fill: white; fill-opacity: 0.16; stroke: var(--ink); stroke-width: 0.8 }

.hop { fill: none; stroke: var(--ink); stroke-width: 1.8; stroke-linecap: round; stroke-dasharray: 0.5 5 }
.hop.done { stroke-width: 2.2; stroke-dasharray: none }
.stop { fill: var(--night); stroke: var(--ink); stroke-width: 1.5 }
