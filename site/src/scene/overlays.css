text { font-weight: 700; text-anchor: middle; }

.target { color: var(--lamp); cursor: pointer; animation: appear 0.5s; }
.target.ruinous { color: var(--alarm); }
.target circle { fill: #14152ee0; stroke: currentColor; stroke-width: 2; stroke-dasharray: 5 3; }
.target:hover circle { fill: #4a4268; stroke-dasharray: none; }
.target text { font-size: 21px; fill: currentColor; }
.target path { fill: none; stroke: currentColor; stroke-width: 3; stroke-linecap: round; }
.target-wait { color: var(--quiet); }

/* The parent's circles can be 30.6 of the picture's 1000 units apart, and a finger needs 24px. */
@media (any-pointer: coarse) {
  @container stage (width < 785px) {
    /* Chromium reports the shapes in an undisplayed group as visible, unless they're hidden too. */
    .target.for-parent { display: none; visibility: hidden; }
  }
}

.outburst {
  font-family: var(--font-heading);
  font-style: italic;
  fill: var(--quiet);
  stroke: var(--night);
  stroke-width: 6;
  paint-order: stroke;
  opacity: 0;
  pointer-events: none;
  animation: float 1.4s ease-out;
}

.outburst.loud { fill: #ffab6b; }

.stair-reserve rect { fill: var(--safe); }
.stair-reserve.short rect { fill: var(--alarm); }
.stair-reserve text { font-size: 21px; fill: var(--night); }

.blame { fill: none; stroke: var(--alarm); stroke-width: 4; stroke-linejoin: round; animation: appear 1s; }
.blame rect { fill: var(--alarm); }
.blame text { font-size: 21px; fill: var(--night); stroke: none; }

@keyframes appear { from { opacity: 0; } }
@keyframes float { 20%, 70% { opacity: 1; } to { translate: 0 -40px; } }
