/* Colors are judged against their surround, so the chart has the same one in every theme. */
.chart {
  display: block;
  width: 100%;
  background: #e9e9e9;
  border-radius: 10px;
  outline-offset: -2px;
  user-select: none;
}

.chart:focus:not(:focus-visible) { outline: none; }
.chart.map { cursor: pointer; }
.chart > :global(*) { pointer-events: none; }
.tick { font-size: 11px; fill: #5d5d5d; text-anchor: middle; }
.hatching { stroke: #9a9a9a; stroke-width: 1.5; stroke-linecap: round; }
.line { fill: none; stroke-linecap: round; }
.dotted { stroke-dasharray: 0.1 6; }
.star { fill: #fff; stroke: #201e1c; stroke-width: 1.5; stroke-linejoin: round; }
.ring { fill: none; stroke: #fff; stroke-width: 2.5; }
/* The margin clears the page's bars, and shows which chips come next. */
.ring.halo { stroke: #201e1c; stroke-width: 6; scroll-margin: 5rem 3rem; }

/* A white edge keeps the letters legible, and lets the chips show round them. Their size comes
   from drawing/picture.stet, since labels are placed for it. */
.place-name {
  font: 700 var(--label-size) var(--font-heading);
  text-anchor: middle;
  stroke: #fff;
  stroke-width: 4;
  stroke-linejoin: round;
  paint-order: stroke;
}

@media (prefers-reduced-motion: no-preference) {
  .tile { transition: x 120ms, y 120ms, width 120ms, height 120ms; }
}
