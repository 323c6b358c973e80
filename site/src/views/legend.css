.legend {
  display: flex;
  flex-wrap: wrap;
  align-items: center;
  gap: 0.2rem 0.75rem;
  margin: 0.5rem 0 0;
  padding: 0;
  font-size: 0.75rem;
  list-style: none;
}

li { display: flex; align-items: center; gap: 0.25rem; margin: 0; }
svg { width: auto; height: 1.2rem; overflow: visible; }
.note { margin-left: auto; }

.scale rect { fill: var(--paper); stroke: var(--ink); }
.scale .filled, .scale text { fill: var(--ink); font-size: 13px; }

@media print { .legend { gap: 0 2mm; font-size: 7pt; } svg { height: 4mm; } }
