.stack { --gap: 8px; }
.summary h2 { font-size: 1.55rem; font-style: italic; color: var(--safe); }
.summary h2.caught { color: var(--lamp); }

/* This appears where the move buttons were, so it ignores the second half of a double click. */
.summary { animation: arrive 0.6s; }
@keyframes arrive { from { opacity: 0; pointer-events: none; } to { pointer-events: none; } }
