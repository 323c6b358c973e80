text {
  text-anchor: middle;
  dominant-baseline: central;
}

/* These are drawn in dots, which are hundredths of the map's units. */
.isobars {
  fill: none;
  stroke: var(--ink);
  stroke-width: 125;
  stroke-linejoin: round;
}

.isobar-label {
  fill: var(--ink);
  font: 600 13.5px var(--font-sans);
}

.wind-mark {
  fill: var(--wind);
  stroke: var(--wind);
  stroke-width: 1.35;
  stroke-linecap: round;
  stroke-linejoin: round;
}

.wind-mark.calm { fill: none; }

.front .triangle { color: var(--cold); }
.front .bump { color: var(--warm); }
.front .occluded { color: var(--occluded); }
.front .symbol { fill: currentColor; }

.front .line {
  fill: none;
  stroke: currentColor;
  stroke-width: 3.6;
  stroke-linecap: round;
  stroke-linejoin: round;
}

.low { color: var(--warm); }
.high { color: var(--cold); }
.glow stop { stop-color: currentColor; }
.glow-low { fill: url(#glow-low); }
.glow-high { fill: url(#glow-high); }

.shaft { fill: none; stroke: currentColor; stroke-width: 3.2; stroke-dasharray: 9 5; }
.head { fill: currentColor; stroke: var(--paper); stroke-width: 3; stroke-linejoin: round; paint-order: stroke; }

.center text {
  fill: currentColor;
  stroke: var(--paper);
  stroke-width: 4;
  stroke-linejoin: round;
  paint-order: stroke;
}
.center .letter { font: 700 44px var(--font-heading); }

/* A figure goes below its letter. It slides in from the map's sides, and goes above the letter if it
   would hang over the south edge. */
.center .reading {
  font: 700 15px var(--font-sans);
  --half-height: 9px;
  --below: 24px;
  --above: 32px;
  --margin: 2px;

  --reach: calc(var(--width) / 2 + var(--margin));
  --slide: clamp(var(--reach) - var(--room-west), 0px, var(--room-east) - var(--reach));

  /* The overhang is rounded up, so the figure is lifted either all the way or not at all. It's all
     in px, since an em isn't exact on a zoomed page, and would lift a figure that just fits. */
  --overhang: max(0px, var(--below) + var(--half-height) - var(--room-south));
  --lift: round(up, var(--overhang), var(--below) + var(--above));

  translate: var(--slide) calc(var(--below) - var(--lift));
}

@media screen and (max-width: 640px) {
  .isobars { stroke-width: 190; }
  .wind-mark { stroke-width: 2; }
  .center .letter { font-size: 56px; }

  .center .reading {
    font-size: 22px;
    --half-height: 13.2px;
    --below: 32px;
    --above: 40px;
    --margin: 4px;
  }
}
