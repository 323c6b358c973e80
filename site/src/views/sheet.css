.sheet {
  padding: 0.5rem 1.1rem 1.1rem;
  border-radius: 3px;
  background: var(--paper);
  color: var(--ink);
  box-shadow: 0 1px 2px #0003, 0 10px 30px -12px #0005;
}

/* This stays on one line, so that the map doesn't jump when the balloons' buttons appear. */
header { display: flex; align-items: center; justify-content: space-between; min-height: 2.5rem; }
.flight-buttons { display: flex; }

h2 {
  overflow: hidden;
  margin: 0;
  font: 700 1.45rem var(--font-heading);
  text-overflow: ellipsis;
  white-space: nowrap;
}

.map {
  position: relative;
  border: 1.5px solid var(--ink);
  background: var(--sea);
  user-select: none;
}

.picture { display: block; width: 100%; }

@media screen and (max-width: 640px) {
  .sheet { padding: 0.2rem 0.4rem 0.8rem; }
  h2 { font-size: 1.1rem; }
}

/* The sheet is as wide as it can be while it fits on one page of A4 or Letter. */
@media print {
  .sheet {
    max-width: 228mm;
    margin: auto;
    padding: 0;
    background: none;
    box-shadow: none;
    print-color-adjust: exact;
  }

  .sheet.many-towns { max-width: 190mm; }
  header { min-height: 9mm; }
  .flight-buttons { display: none; }
}
