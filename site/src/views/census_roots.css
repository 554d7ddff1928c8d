path { stroke: var(--chalk); stroke-linecap: round }
.rims { stroke: var(--night) }
