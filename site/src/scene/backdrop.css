.stars { stroke: #fff; stroke-width: 2.5; stroke-linecap: round; }
.drifting { transition: opacity 1s, translate 1s; }
.window-frame { fill: none; stroke: #686da3; stroke-width: 6; stroke-linecap: round; }
.hand { stroke: #24223f; stroke-linecap: round; transition: rotate 0.7s; }
