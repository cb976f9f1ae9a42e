.captions { display: grid; min-height: 3lh; }
.captions p { grid-area: 1 / 1; }
[data-caption]::before { content: attr(data-caption); }
