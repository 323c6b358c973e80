text {
  text-anchor: middle;
  dominant-baseline: central;
}

/* These are drawn in dots, which are hundredths of the map's units. */
.isobars {
  fill: none;
  stroke: var(--ink);
  stroke-width: 125;
  stroke-linejoin: round;
}

.isobar-label {
  fill: var(--ink);
  font: 600 13.5px var(--font-sans);
}

.wind-mark {
  fill: var(--wind);
  stroke: var(--wind);
  stroke-width: 1.35;
  stroke-linecap: round;
  stroke-linejoin: round;
}

.wind-mark.calm { fill: none; }

.front .triangle { color: var(--cold); }
.front .bump { color: var(--warm); }
.front .occluded { color: var(--occluded); }
.front .symbol { fill: currentColor; }

.front .line {
  fill: none;
  stroke: currentColor;
  stroke-width: 3.6;
  stroke-linecap: round;
  stroke-linejoin: round;
}

.low { color: var(--warm); }
.high { color: var(--cold); }
.glow stop { stop-color: currentColor; }
.glow-low { fill: url(#glow-low); }
.glow-high { fill: url(#glow-high); }

.shaft { fill: none; stroke: currentColor; stroke-width: 3.2; stroke-dasharray: 9 5; }
.head { fill: currentColor; stroke: var(--paper); stroke-width: 3; stroke-linejoin: round; paint-order: stroke; }

.center text {
  fill: currentColor;
  stroke: var(--paper);
  stroke-width: 4;
  stroke-linejoin: round;
  paint-order: stroke;
}
.center .letter { font: 700 44px var(--font-heading); }

/* A figure goes below its letter. It slides in from the map's sides, and goes above the letter if it
   would hang over the south edge. `--flip` is a step, from nothing to all of that way. */
.center .reading {
  --below: 24px;
  --above: 32px;
  --margin: 2px;
  --reach: calc(var(--width) / 2 + var(--margin));
  --overhang: calc(var(--below) + 0.6em - var(--room-south));
  --flip: clamp(0px, var(--overhang) * 1000, var(--below) + var(--above));
  font: 700 15px var(--font-sans);
  translate:
    clamp(var(--reach) - var(--room-west), 0px, var(--room-east) - var(--reach))
    calc(var(--below) - var(--flip));
}

@media screen and (max-width: 640px) {
  .isobars { stroke-width: 190; }
  .wind-mark { stroke-width: 2; }
  .center .letter { font-size: 56px; }
  .center .reading { --below: 32px; --above: 40px; --margin: 4px; font-size: 22px; }
}
