.stack { --gap: 8px; }
.summary h2 { font-size: 1.55rem; font-style: italic; color: var(--safe); }
.summary h2.caught { color: var(--lamp); }
.award { color: var(--lamp); }
.offers { display: grid; grid-template-columns: auto 1fr; gap: 8px; }
