.toolbar {
  display: grid;
  grid-template-columns: 1fr auto 1fr;
  align-items: center;
  gap: 0.5rem 1rem;
  padding: 0.5rem 1rem;
  border-bottom: 1px solid var(--border);
  background: var(--background);
}

h1 { margin: 0; font-size: 1.25rem; white-space: nowrap; }
.actions { display: flex; justify-content: end; gap: 0.25rem; }

.tools {
  display: flex;
  gap: 2px;
  padding: 3px;
  border-radius: 0.7rem;
  background: var(--muted);
}

.tools button {
  display: flex;
  align-items: center;
  justify-content: center;
  gap: 0.35rem;
  padding: 0.4rem 0.65rem;
  border-radius: 0.55rem;
  font-weight: 500;
}

.tools button[aria-pressed="true"] {
  background: var(--background);
  box-shadow: 0 0 0 1.5px var(--primary-text), 0 1px 3px #0003;
}

.letter { font: 700 1.3rem/1.15rem var(--font-heading); }
.front { width: 1.5rem; height: 1.15rem; fill: currentColor; }
.low { color: light-dark(var(--warm), #ff8a80); }
.high { color: light-dark(var(--cold), #8ab4ff); }

@media (max-width: 1120px) {
  .toolbar { grid-template-columns: 1fr auto; }
  .tools { grid-area: 2 / 1 / 3 / 3; }
  .tools button { flex: 1; }
}

@media (max-width: 640px) {
  .toolbar { padding-inline: 0.5rem; column-gap: 0; }
  h1 { font-size: 1rem; }
  .actions { gap: 0; }
  .tools button { flex-direction: column; gap: 0.1rem; padding-inline: 0; font-size: 0.72rem; }
}

@media print { .toolbar { display: none; } }
