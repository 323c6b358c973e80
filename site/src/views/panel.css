.panel {
  display: grid;
  grid-template-columns: repeat(auto-fit, minmax(16rem, 1fr));
  gap: 0.75rem;
  font-size: 0.875rem;
}

section {
  display: grid;
  align-content: start;
  gap: 0.65rem;
  padding: 0.85rem;
  border-radius: 0.7rem;
  background: var(--background);
  box-shadow: 0 1px 2px #0002;
}

/* This is as tall as its fullest contents, so that the settings below don't jump about. */
.current { min-height: 27rem; outline: none; }
.panel :global(h2) { margin: 0; font-size: 1.2rem; }
.panel :global(.about) { margin: 0; }
.pair { display: flex; gap: 0.4rem; }
.pair button { flex: auto; }
footer { display: flex; align-items: start; justify-content: center; }

/* On a phone, the tool's controls stay in sight at the bottom while the map is at the top. */
@media screen and (max-width: 640px) {
  .panel { display: contents; }

  .current {
    position: sticky;
    bottom: 0;
    min-height: 0;
    gap: 0.4rem;
    box-shadow: 0 0 14px #0004;
  }
}

@media print { .panel { display: none; } }
