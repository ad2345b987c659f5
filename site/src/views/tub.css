svg { flex: none; height: auto }
.body { fill: var(--tint-soft); stroke: var(--tint); stroke-width: 1.5 }
.lid { fill: var(--tint) }
.shine { stroke: #fff; stroke-opacity: 0.55; stroke-width: 2.5; stroke-linecap: round }
text { font-size: 28px; text-anchor: middle; fill: #000; user-select: none }
