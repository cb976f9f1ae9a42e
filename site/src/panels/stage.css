.memos { position: absolute; inset: 8px 8px auto; pointer-events: none; }

.memo {
  width: fit-content;
  margin: 0 0 4px;
  padding: 3px 12px;
  border: 1px solid var(--line);
  border-radius: var(--radius);
  background: var(--night);
  color: var(--lamp);
}

.unsaved { border-color: var(--alarm); color: var(--alarm); }

.imagined { outline: 3px dashed var(--hum); outline-offset: -2px; }
.what-if { border-color: var(--hum); background: var(--hum); color: var(--night); font-weight: 700; }
