header { display: flex; align-items: baseline; justify-content: space-between; gap: 8px; }
.countdown { white-space: nowrap; }
.bulletin { min-height: 2lh; color: var(--dim); }

.moves { display: grid; gap: 8px; }
.for-parent { grid-template-columns: 1fr 1fr; }

.move {
  display: grid;
  grid-template-columns: 1fr auto;
  align-content: center;
  gap: 0;
  min-height: 68px;
  padding: 4px 14px;
  border: 1px solid var(--line);
  border-radius: var(--radius);
  background: var(--raised);
  line-height: 1.3;
  text-align: left;
  transition: opacity 0.3s, border-color 0.15s;
}

.move[aria-disabled="true"] { opacity: 0.55; cursor: default; }
.move[aria-disabled="false"]:hover { border-color: var(--lamp); }
kbd { margin-right: 7px; color: var(--dim); }
.name { font-size: 1.05rem; font-weight: 700; white-space: nowrap; }
.for-parent .move { padding-inline: 10px 4px; }
small { grid-column: 1; color: var(--dim); }
.need { color: var(--safe); font-weight: 700; }
.need.short { color: var(--alarm); }

.price { grid-area: 1 / 2 / 4; align-self: center; font-size: 1.5rem; color: var(--lamp); }
.price.free { color: var(--quiet); }
.price.ruinous { color: var(--alarm); }

@media (max-width: 860px) {
  .turn { gap: 6px; padding-block: 6px; }
  .turn h2 { font-size: 1.1rem; }
  .moves { grid-template-columns: 1fr 1fr; gap: 6px; }
  .for-teenager { grid-template-rows: minmax(76px, auto); }
  .for-teenager .move { min-height: 60px; align-content: start; }
  .move { min-height: 48px; padding: 4px 8px; line-height: 1.2; }
  .name { font-size: 0.9rem; }
  .price { grid-area: 1 / 2; font-size: 1rem; }
  small { grid-column: 1 / 3; font-size: 0.8125rem; }
}

/* With Hints on, the parent's three rows of three lines have to fit above a phone's tools. */
@media (max-width: 860px) and (max-height: 820px) {
  .for-parent { row-gap: 4px; }
  .for-parent .move { padding-block: 2px; font-size: 0.9rem; line-height: 1.1; }
}
