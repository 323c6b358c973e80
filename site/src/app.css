/* The map is as wide as it can be while it still fits the window's height. */
main {
  display: grid;
  grid-template-columns: minmax(0, max(46rem, (100dvh - 13.75rem) * 1200 / 780)) 18rem;
  align-items: start;
  justify-content: center;
  gap: 1rem;
  padding: 1rem;
}

@media (max-width: 960px) {
  main { grid-template-columns: minmax(0, 1fr); gap: 0.75rem; padding: 0.5rem; }
}

@media print { main { display: block; padding: 0; } }
