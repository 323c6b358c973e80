.hour-bar { display: flex; align-items: center; gap: 0.75rem; margin-top: 0.5rem; }

/* These keep their widths, so that the slider doesn't move under the pointer. */
button { flex: none; width: 5.25rem; }
b { flex: none; width: 3rem; white-space: nowrap; }
input { flex: auto; min-width: 0; }

@media print { .hour-bar { display: none; } }
