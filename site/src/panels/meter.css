/* The bracket and the outlook keep their rows at an ending, for the reason in review/steady.stet. */
.meter { grid-template-rows: auto auto 0 1lh; }

header { display: flex; align-items: baseline; justify-content: space-between; gap: 8px; }
.level { color: var(--dim); white-space: nowrap; }
.level strong { font-size: 1.7rem; line-height: 1; color: var(--foreground); }

.pips { display: grid; grid-auto-flow: column; grid-auto-columns: 1fr; gap: 4px; }
.pip { height: 26px; border-radius: 6px; background: var(--night); transition: background 0.5s; }
.pip.full { background: var(--quiet); }
.pip.needed:not(.full) { border: 2px dashed var(--alarm); }

.bracket {
  height: 7px;
  margin: -5px 0 -6px;
  border: 2px solid var(--safe);
  border-top: 0;
  border-radius: 0 0 5px 5px;
  transition: width 0.5s;
}

.bracket.unused { visibility: hidden; }
.outlook { color: var(--safe); }
.outlook.short { color: var(--alarm); }

@media (max-width: 860px) {
  .meter { gap: 6px; padding-block: 6px; }
  .meter h2 { font-size: 1.1rem; }
  .level { line-height: 1; }
  .level strong { font-size: 1.4rem; }
  .pip { height: 16px; }
  .bracket { margin-block: -3px -4px; }
}
