.surface {
  position: absolute;
  inset: 0;
  width: 100%;
  height: 100%;
  cursor: crosshair;
  touch-action: pinch-zoom;
}

.surface:focus:not(:focus-visible) { outline: none; }
.surface :global(*) { pointer-events: none; }
.tool-move { cursor: default; }
.can-grab { cursor: grab; }
.can-grab:active { cursor: grabbing; }
.aiming { cursor: crosshair; }

.ink {
  fill: none;
  stroke: var(--ink);
  stroke-width: 4;
  stroke-linecap: round;
  stroke-linejoin: round;
  opacity: 0.7;
}

.tool-land .ink { fill: #f1ecd0; stroke: #7d7048; }
.tool-town .ink, .tool-balloon .ink { display: none; }
.tool-low .ink { stroke: var(--warm); }
.tool-high .ink { stroke: var(--cold); }

.cursor { stroke: var(--ink); stroke-width: 3; }

.readout {
  position: absolute;
  inset: auto 0 0 auto;
  margin: 0;
  padding: 0.15rem 0.6rem;
  border-top-left-radius: 0.4rem;
  background: var(--ink);
  color: var(--paper);
  font-size: 0.78rem;
  font-variant-numeric: tabular-nums;
  pointer-events: none;
}

.prompt { inset: 0 auto auto 0; border-radius: 0 0 0.4rem; }

@media print {
  .readout, .cursor, .ink, .aim { display: none; }
  .surface { outline: none; }
}
