.board { display: grid; grid-template-columns: minmax(0, 1fr); gap: 0.6rem; }
.toolbar { display: flex; flex-wrap: wrap; align-items: center; gap: 0.5rem 1rem; }
.toolbar > :global(.turn) { margin-inline-start: auto; }
.scope { font-size: 0.9rem; font-weight: 400; }
.drawable { cursor: crosshair; touch-action: none; }
.stroke { fill: #fff4; stroke: #201e1c; stroke-width: 1.5; stroke-dasharray: 5 4; }
.seam { stroke: #777; }
.seam-label { font-size: 11px; fill: #5d5d5d; }
.readout p { margin: 0; max-width: none; font-size: 0.9rem; overflow-wrap: anywhere; }
.summary { font-weight: 600; font-variant-numeric: tabular-nums; }

.turn-hint { display: none; }

@media (hover: none) {
  .keys { display: none; }
}

/* A finger on this chart draws and doesn't scroll, so the hidden hues are reached by turning. */
@media (max-width: 760px) {
  .turn-hint { display: inline; }
}

@media (max-width: 500px) {
  .toolbar .segmented :global(svg) { display: none; }
}
