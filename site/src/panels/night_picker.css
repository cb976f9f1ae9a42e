.nights { display: grid; grid-template-columns: repeat(auto-fill, minmax(min(200px, 45%), 1fr)); gap: 10px; }

.night {
  display: grid;
  grid-template-columns: 1fr;
  align-content: start;
  gap: 2px;
  padding: 12px;
  border: 1px solid var(--line);
  border-radius: var(--radius);
  background: var(--raised);
  text-align: left;
}

.night:hover, .night[aria-current="true"] { border-color: var(--lamp); }
.night svg { width: 100%; height: auto; margin-bottom: 8px; fill: currentColor; opacity: 0.85; }
.stars { font-size: 1rem; color: var(--lamp); }
