/* A slider can make this sentence longer, and mustn't be pushed from under the pointer. */
@media (min-width: 641px) { .wind { min-height: 3lh; } }

.sliders { display: grid; gap: 0.65rem; }

/* On a phone these controls float at the bottom, and would cover the hour's if they were taller. */
@media (max-width: 640px) { .sliders { grid-template-columns: 3fr 2fr; } }

.track-controls {
  display: grid;
  grid-template-columns: 1fr auto;
  align-items: center;
  gap: 0.5rem 0.3rem;
  padding-top: 0.65rem;
  border-top: 1px solid var(--border);
}
