.ring { display: block; width: 100%; max-height: max(24rem, 100dvh - 14rem); overflow: visible }
.table { fill: var(--frost) }

.plate { fill: var(--paper); stroke: var(--tint); stroke-width: 2 }
.name {
  fill: var(--tint-text);
  stroke: var(--paper);
  stroke-width: 5;
  stroke-linejoin: round;
  paint-order: stroke;
  font-family: var(--font-heading);
  font-weight: 700;
  text-anchor: middle;
  dominant-baseline: central;
}

.shaft { fill: none; stroke: var(--tint); stroke-width: 3; stroke-linecap: round }
.head { fill: var(--tint); stroke: var(--tint); stroke-linejoin: round }

[data-standing=in_circle] :is(.plate, .shaft) { stroke-width: 6 }
[data-standing=in_circle] .head { stroke-width: 5 }
[data-standing=gone] .plate { stroke: var(--border); stroke-dasharray: 5 5 }
.tub[data-standing=gone], [data-standing=gone] .name { opacity: 0.4 }
.ring:not([data-beat=pointing]) [data-standing=waiting] .arrow { opacity: 0.22 }

/* Once the last circle has traded, everyone is shown in full color again. */
.ring.over {
  .tub, .name { opacity: 1 }
  .plate { stroke: var(--tint); stroke-width: 2; stroke-dasharray: none }
}

@media (prefers-reduced-motion: no-preference) {
  .tub { transition: translate 1.1s ease-in-out, opacity 0.4s }
  .plate, .shaft, .arrow, .name { transition: stroke-width 0.4s, opacity 0.4s }
  .shaft { stroke-dasharray: 1; animation: draw 0.6s ease-out }
  .head { animation: appear 0.2s 0.45s backwards }
}

@keyframes draw { from { stroke-dashoffset: 1 } }
@keyframes appear { from { opacity: 0 } }
