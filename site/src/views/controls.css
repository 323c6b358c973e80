.choices { display: grid; gap: 0.3rem; }
.choices > span { font-weight: 500; }
.segmented { display: flex; width: 100%; }
button { flex: auto; min-width: 0; padding-inline: 0.4rem; }
.caption { display: flex; justify-content: space-between; }
label { gap: 0.1rem; }
