.chart { display: block; width: 100%; height: auto; }
text { font-size: 11px; fill: var(--dim); }

.moment { cursor: pointer; }
.lane { fill: transparent; }
.moment:hover .lane { fill: var(--raised); }
.moment.selected .lane { fill: var(--line); stroke: var(--dim); }
.bar { fill: #6872bd; }
.short .bar { fill: #a9526b; }
.reserve { fill: var(--safe); }
.overspent { fill: var(--alarm); pointer-events: none; }
.reopened { fill: var(--lamp); pointer-events: none; }

.legend { display: flex; flex-wrap: wrap; gap: 0 12px; font-size: 0.75rem; color: var(--dim); }
.legend span::before { content: ""; display: inline-block; width: 10px; height: 10px; margin-right: 4px; }
.legend .for-bar::before { background: #6872bd; }
.legend .for-short::before { background: #a9526b; }
.legend .for-reserve::before { height: 3px; vertical-align: middle; background: var(--safe); }
.legend .for-overspent::before { background: var(--alarm); clip-path: polygon(0 0, 100% 0, 50% 100%); }
.legend .for-reopened::before { background: var(--lamp); clip-path: polygon(0 0, 100% 0, 50% 100%); }
