.board { display: grid; grid-template-columns: minmax(0, 1fr); gap: 0.6rem; }
.toolbar { display: flex; flex-wrap: wrap; align-items: center; gap: 0.5rem 1rem; }
.toolbar > :global(.turn) { margin-inline-start: auto; }
.toolbar .segmented { flex-wrap: wrap; }
.drawable { cursor: crosshair; touch-action: none; }
.stroke { fill: #fff4; stroke: #201e1c; stroke-width: 1.5; stroke-dasharray: 5 4; }
.seam { stroke: #777; }
.seam-label { font-size: 11px; fill: #5d5d5d; }
.readout p { margin: 0; max-width: none; font-size: 0.9rem; }
.summary { font-weight: 600; font-variant-numeric: tabular-nums; }

@media (hover: none) {
  .keys { display: none; }
}
