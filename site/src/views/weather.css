text {
  text-anchor: middle;
  dominant-baseline: central;
}

/* These are drawn in dots, which are hundredths of the map's units. */
.isobars {
  fill: none;
  stroke: var(--ink);
  stroke-width: 125;
  stroke-linejoin: round;
}

.isobar-label {
  fill: var(--ink);
  font: 600 13.5px var(--font-sans);
}

.wind-mark {
  fill: var(--wind);
  stroke: var(--wind);
  stroke-width: 1.35;
  stroke-linecap: round;
  stroke-linejoin: round;
}

.wind-mark.calm { fill: none; }

.front .triangle { color: var(--cold); }
.front .bump { color: var(--warm); }
.front .occluded { color: var(--occluded); }
.front .symbol { fill: currentColor; }

.front .line {
  fill: none;
  stroke: currentColor;
  stroke-width: 3.6;
  stroke-linecap: round;
  stroke-linejoin: round;
}

.low { color: var(--warm); }
.high { color: var(--cold); }
.glow stop { stop-color: currentColor; }
.glow-low { fill: url(#glow-low); }
.glow-high { fill: url(#glow-high); }

.shaft { fill: none; stroke: currentColor; stroke-width: 3.2; stroke-dasharray: 9 5; }
.head { fill: currentColor; stroke: var(--paper); stroke-width: 3; stroke-linejoin: round; paint-order: stroke; }

.center text {
  fill: currentColor;
  stroke: var(--paper);
  stroke-width: 4;
  stroke-linejoin: round;
  paint-order: stroke;
}
.center .letter { font: 700 44px var(--font-heading); }
.center .reading { --below: 24px; --above: -32px; --margin: 2px; font: 700 15px var(--font-sans); }

@media screen and (max-width: 640px) {
  .isobars { stroke-width: 190; }
  .wind-mark { stroke-width: 2; }
  .center .letter { font-size: 56px; }
  .center .reading { --below: 32px; --above: -40px; --margin: 4px; font-size: 22px; }
}
