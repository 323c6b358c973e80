.forecasts {
  display: grid;
  grid-template-columns: repeat(auto-fill, minmax(15rem, 1fr));
  gap: 0.6rem 1.2rem;
  margin: 0.6rem 0 0;
  padding: 0.7rem 0 0;
  border-top: 1px solid #27323f33;
  list-style: none;
}

li { display: flex; gap: 0.6rem; margin: 0; break-inside: avoid; }
h3 { margin: 0; font: italic 700 1rem var(--font-heading); overflow-wrap: anywhere; }
small { margin-left: 0.2rem; font: 0.75rem var(--font-sans); opacity: 0.8; }
p { margin: 0; font-size: 0.8rem; line-height: 1.3; }
b { display: inline-block; }

/* There's always room for a coming front, so that the page doesn't jump as they come and go. */
@media screen { p { min-height: 3lh; } }

.sky { color: #476a8c; }
.sky.sunny { color: #c47f00; }
.sky :global(svg) { width: 1.8rem; height: 1.8rem; stroke-width: 1.5; }

@media print {
  .forecasts { grid-template-columns: repeat(6, minmax(0, 1fr)); gap: 1.5mm 2.5mm; margin-top: 1.5mm; padding-top: 1.5mm; }
  li { gap: 1.2mm; }
  li > div { min-width: 0; }

  /* Five lines hold 24 of the widest letters. A name that needs more mustn't squeeze out the map. */
  h3 { display: -webkit-box; overflow: hidden; font-size: 9pt; -webkit-box-orient: vertical; -webkit-line-clamp: 5; }
  p, small { font-size: 6.5pt; }
  small { display: inline-block; margin: 0; }
  .sky :global(svg) { width: 5mm; height: 5mm; }
}
