h3 { margin: 0 0 6px; color: var(--lamp); }
ul { margin: 0; padding-left: 1.1em; }
h3 + p { margin: 0; }
.keys { display: grid; grid-template-columns: 1fr 1fr; gap: 0 24px; }
