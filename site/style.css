@import "stet/look";

@palette { color: #1f4e79; gray: warm }

/* The chart is paper, so its colors are the same in the dark. */
:root {
  --font-heading: "Iowan Old Style", Palatino, Georgia, "Liberation Serif", serif;
  --paper: #fdfaf2;
  --sea: #cfe5ec;
  --ink: #27323f;
  --wind: #3d6b6a;
  --cold: #1c56b8;
  --warm: #cc2f2a;
  --occluded: #8337a6;
  --marker: #e39500;
}

html, body { background: light-dark(#e9e4d8, #1b1f24); }

@page { size: landscape; margin: 10mm; }

@media print {
  html, body { background: none; }

  /* The look would print an open dialog in place of the chart. Menus and notices are popovers. */
  dialog, [popover] { display: none !important; }

  /* Stet's own notices make room for themselves here, which would spill onto a second page. */
  body { padding: 0 !important; }
}
