.occupied { fill: white; fill-opacity: 0.16; stroke: var(--ink); stroke-width: 0.8 }

.hop { fill: none; stroke: var(--ink); stroke-width: 1.8; stroke-linecap: round; stroke-dasharray: 0.5 5 }
.hop.done { stroke-width: 2.2; stroke-dasharray: none }
.stop { fill: var(--night); stroke: var(--ink); stroke-width: 1.5 }

.halo { fill: var(--ink); opacity: 0.28 }
.disc { fill: var(--ink); stroke: var(--night); stroke-width: 2 }
.letter { fill: var(--night); font-size: 15px; font-style: italic; text-anchor: middle }

.caption { translate: var(--across, 16px) var(--down, -13px) }
.caption.before { --across: -16px; text-anchor: end }
