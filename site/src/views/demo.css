.demo { width: 100%; height: 5.25rem; border-radius: 0.5rem; background: var(--sea); color: var(--ink); }
.demo-low { color: var(--warm); }
.demo-front text { fill: var(--warm); font-size: 24px; }
.demo-high { color: var(--cold); }

path { fill: none; stroke: currentColor; stroke-width: 3; stroke-linecap: round; }
.demo-land path { fill: #f1ecd0; stroke: #7d7048; }
text { fill: currentColor; font: 700 32px var(--font-heading); text-anchor: middle; }

@media (prefers-reduced-motion: no-preference) {
  path { stroke-dasharray: 1 2; animation: sketch 1.4s ease-in-out; }
  text { animation: appear 0.4s 1.3s backwards; }
}

@keyframes sketch { from { stroke-dashoffset: 1; fill-opacity: 0; } }
@keyframes appear { from { opacity: 0; } }

@media (max-width: 960px) { .demo { display: none; } }
