/* This shows through where the tiles are too thin to draw. */
.mist { fill: #454a82 }

.tiles { stroke: #aab2f0; stroke-opacity: 0.3; stroke-width: 0.6; stroke-linejoin: round }
.coset-0 { fill: #1e2354 }
.coset-1 { fill: #171a42 }
.coset-2 { fill: #14506a }
.coset-3 { fill: #113a54 }
.coset-4 { fill: #4d2d6b }
.coset-5 { fill: #372256 }

.domain { fill: #e3a224; fill-opacity: 0.72 }
.edge { fill: none; stroke: var(--gold); stroke-linejoin: round }
.included { stroke-width: 2.5 }
.excluded { stroke-width: 1.5; stroke-dasharray: 4 5 }

.axis line { stroke: #aab2f0 }
.axis text { fill: #c9cdf2; font-size: 14px; text-anchor: middle }
