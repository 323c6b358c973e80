.red { color: #e5383b; }
.yellow { color: #e8b000; }
.green { color: #2a9d4f; }
.orange { color: #f2761b; }
.pink { color: #e8509f; }
.blue { color: #1596e0; }

.balloon path { fill: none; stroke-linecap: round; stroke-linejoin: round; }
.balloon .trail { stroke: currentColor; stroke-width: 3.2; stroke-dasharray: 0.1 6.5; }
.balloon .string { stroke: var(--ink); }
.balloon .skin { fill: currentColor; stroke: #0006; }
.balloon .shine { stroke: #fffb; stroke-width: 2; }

.stories { display: grid; gap: 0.3rem; margin: 0; padding: 0; list-style: none; font-size: 0.78rem; line-height: 1.25; }
