.highlight { fill: none; stroke: var(--marker); stroke-linecap: round; stroke-linejoin: round; }
.selected { fill: #ffe9a8; fill-opacity: 0.7; stroke-width: 2.5; }
.selected-line { stroke: #ffd966; stroke-width: 36; opacity: 0.5; }
.selected-loop { stroke-width: 2; stroke-dasharray: 4 7; vector-effect: non-scaling-stroke; }

@media print { .highlight > * { display: none; } }
