.why { gap: 8px; border: 1px dashed var(--hum); outline: none; }
.why h2 { font-style: italic; color: var(--hum); }
.segmented { width: 100%; }
.segmented button { flex: auto; }
.outcome { min-height: 2lh; }

.moments {
  max-height: max(140px, 100dvh - 440px);
  margin: 0;
  padding: 0;
  overflow-y: auto;
  list-style: none;
  scroll-padding-block: 28px;
}

li { margin: 0; }
li button { display: block; width: 100%; padding: 4px 8px; border-radius: 7px; text-align: left; outline-offset: -2px; }
li button:hover { background: var(--raised); }
li button[aria-current="step"] { background: var(--line); }
li button[aria-current="false"] { outline: none; }

.line-move { display: flex; align-items: baseline; gap: 8px; white-space: nowrap; }
.start, .when, .shift .what { color: var(--dim); }
.only { padding: 0 7px; border: 1px solid; border-radius: 9px; font-size: 0.75rem; color: var(--lamp); }
.left { margin-left: auto; color: var(--quiet); }
.heard { color: var(--alarm); }

@media (max-width: 860px) {
  .moments { max-height: max(88px, 100dvh - min(100vw * var(--picture-ratio), 40dvh) - 410px); }
  .outcome { min-height: 0; }
}
