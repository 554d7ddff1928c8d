.hop { fill: none; stroke: var(--ink); stroke-width: 2; stroke-linecap: round }
.stop { fill: var(--night); stroke: var(--ink); stroke-width: 1.5 }
