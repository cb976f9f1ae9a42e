.memos { position: absolute; inset: 8px 8px auto; pointer-events: none; }

.memo {
  width: fit-content;
  margin: 0 0 4px;
  padding: 3px 12px;
  border: 1px solid var(--line);
  border-radius: var(--radius);
  background: var(--night);
  color: var(--lamp);
}

.waiting { border-color: var(--hum); color: var(--hum); }
.unsaved { border-color: var(--alarm); color: var(--alarm); }

.imagined { outline: 3px dashed var(--hum); outline-offset: -2px; }
.what-if { border-color: var(--hum); background: var(--hum); color: var(--night); font-weight: 700; }

/* The picture stays in view while a line's moves scroll under it, and leaves room for them. */
@media (max-width: 860px) {
  .imagined { position: sticky; top: 0; z-index: 1; }
  .imagined :global(.scene) { max-height: 40dvh; }
}
