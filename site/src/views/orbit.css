.orbit, .offered-root { stroke: var(--chalk); stroke-linecap: round }
.orbit { stroke-width: 2.6; opacity: 0.6 }
.offered-root { stroke-width: 7 }
.offered-tile { fill: white; fill-opacity: 0.08; stroke: var(--chalk); stroke-opacity: 0.7 }
