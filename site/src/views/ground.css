.land { fill-rule: evenodd; }
.tier-shelf { fill: #d8eaef; }
.tier-shallows { fill: #e3f1f2; }
.tier-coast { fill: #f1ecd0; stroke: #8f9a86; stroke-width: 110; stroke-linejoin: round; }
.tier-hills { fill: #e9e1bf; }
.tier-uplands { fill: #e0d5b0; }
.tier-peaks { fill: #d5c7a2; }

.graticule { stroke: var(--ink); stroke-width: 0.6; opacity: 0.11; }

.town { fill: #4a3723; stroke: var(--paper); stroke-linejoin: round; paint-order: stroke; }
.town circle { stroke-width: 3; }

.town text {
  font: italic 600 17px var(--font-heading);
  stroke: #f6f2df;
  stroke-width: 4;
  text-anchor: middle;
  dominant-baseline: central;
}

@media screen and (max-width: 640px) { .town text { font-size: 25px; } }
