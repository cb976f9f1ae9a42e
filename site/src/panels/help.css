h3 { margin: 0 0 6px; color: var(--lamp); }
ul { margin: 0; padding-left: 1.1em; }
p { margin: 0; }
