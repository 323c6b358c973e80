.sheet {
  padding: 0.5rem 1.1rem 1.1rem;
  border-radius: 3px;
  background: var(--paper);
  color: var(--ink);
  box-shadow: 0 1px 2px #0003, 0 10px 30px -12px #0005;
}

/* This stays on one line, so that the map doesn't jump when the balloons' buttons appear. */
header { display: flex; align-items: center; justify-content: space-between; min-height: 2.5rem; }
.flight-buttons { display: flex; }

/* A long name is cut short, and the hour never is. */
h2 { display: flex; min-width: 0; margin: 0; font: 700 1.45rem var(--font-heading); }
.place { overflow: hidden; text-overflow: ellipsis; white-space: nowrap; }
.hour { flex: none; white-space: pre; }

.map {
  position: relative;
  border: 1.5px solid var(--ink);
  background: var(--sea);
  user-select: none;
}

.picture { display: block; width: 100%; }

.working { position: absolute; inset: 2rem 0.5rem auto; pointer-events: none; }

.working p {
  display: grid;
  gap: 0.35rem;
  width: fit-content;
  margin: auto;
  padding: 0.5rem 0.9rem 0.65rem;
  border: 1.5px solid var(--ink);
  border-radius: 0.5rem;
  background: var(--paper);
  font-size: 0.875rem;
  font-weight: 600;
}

.working progress { width: 100%; }

@media screen and (max-width: 640px) {
  .sheet { padding: 0.2rem 0.4rem 0.8rem; }
  h2 { font-size: 1.1rem; }
}

/* The sheet fits on one page of A4 or Letter. The map takes the height that the words leave it. */
@media print {
  .sheet {
    display: flex;
    flex-direction: column;
    container-type: inline-size;
    max-width: 228mm;
    max-height: 188mm;
    margin: auto;
    padding: 0;
    background: none;
    box-shadow: none;
    print-color-adjust: exact;
  }

  .map {
    align-self: center;
    box-sizing: content-box;
    height: calc((100cqw - 3px) * 780 / 1200);
    min-height: 0;
    aspect-ratio: 1200 / 780;
  }

  .picture { position: absolute; height: 100%; }
  header { flex: none; min-height: 9mm; }
  .flight-buttons, .working { display: none; }
}
