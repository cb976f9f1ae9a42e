.stringer { fill: #33263a; stroke: #12132b; stroke-width: 3; }
.stair-number { font-size: 13px; fill: #9d8fac; text-anchor: middle; }

.board { fill: currentColor; }
.board text { font-size: var(--figure-size); font-weight: 700; text-anchor: middle; }
.board path { fill: none; stroke: currentColor; stroke-width: 2; stroke-linecap: round; }

.light { fill: var(--lamp); opacity: 0; transition: opacity 0.5s; }
.opening { fill: #f0cf8c; stroke: #565a8c; stroke-width: 4; }
.leaf { fill: #3b3f70; transform-origin: -25px 0; transition: scale 0.5s; }
.leaf path { fill: none; stroke: #2c2f5a; stroke-width: 3; }
.leaf circle { fill: #c9a36a; }
.doorway text { font-size: var(--caption-size); fill: #9a9fd0; text-anchor: middle; }
.open .light { opacity: 0.26; }
.open .leaf { scale: 0.25 1; }
.open text { fill: var(--lamp); font-weight: 700; }

@media (max-width: 860px) {
  .stair-number { font-size: 20px; translate: 0 3px; }
  .stair-number tspan { display: none; }
}
