.sheet {
  padding: 0.5rem 1.1rem 1.1rem;
  border-radius: 3px;
  background: var(--paper);
  color: var(--ink);
  box-shadow: 0 1px 2px #0003, 0 10px 30px -12px #0005;
}

header { display: flex; flex-wrap: wrap; align-items: center; column-gap: 1rem; min-height: 2.5rem; }
h2 { margin: 0 auto 0 0; font: 700 1.45rem var(--font-heading); }
.flight-buttons { display: flex; }

.map {
  position: relative;
  border: 1.5px solid var(--ink);
  background: var(--sea);
  user-select: none;
}

.picture { display: block; width: 100%; }

/* The sheet is as wide as it can be while it fits on one page of A4 or Letter. */
@media print {
  .sheet {
    max-width: 228mm;
    margin: auto;
    padding: 0;
    background: none;
    box-shadow: none;
    print-color-adjust: exact;
  }

  .sheet.many-towns { max-width: 190mm; }
  header { min-height: 9mm; }
  .flight-buttons { display: none; }
}
