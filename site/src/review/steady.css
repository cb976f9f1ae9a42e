.keeps-room { visibility: hidden; }

/* The captions share one cell. The unseen ones are drawn by the style, so they aren't page text. */
.captions { display: grid; min-height: 3lh; }
.captions p { grid-area: 1 / 1; }
[data-caption]::before { content: attr(data-caption); }
