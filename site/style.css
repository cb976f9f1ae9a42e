@import "stet/look";

@palette { color: #8f9bf5 }

:root {
  --font-heading: "Iowan Old Style", "Palatino Linotype", Palatino, Georgia, "Liberation Serif", serif;
  --radius: 10px;
  --night: #0f1026;
  --panel: #191b3a;
  --raised: #252850;
  --line: #3a3e70;
  --dim: #a6aad4;
  --quiet: #aab4f5;
  --lamp: #ffd98c;
  --hum: #7fdcf5;
  --safe: #86e6ae;
  --alarm: #ff8585;
  --figure-size: 24px;
  --caption-size: 17px;

  /* The picture's height over its width, as in scene/layout.stet. */
  --picture-ratio: 0.732;
  /* What's above and below the picture: the masthead 57px, the timeline 68, the tools 35, and 22 of
     borders and gaps. */
  --around-picture: 182px;
  /* The stage is as wide as it can be while the whole house and the tools still fit in the window. */
  --stage-width: calc((100dvh - var(--around-picture)) / var(--picture-ratio));
  /* The sidebar, with the gap and the page's padding. */
  --beside-stage: 480px;
}

:root, .dark {
  --background: var(--night);
  --card: var(--panel);
  --popover: var(--panel);
  --muted: var(--raised);
  --secondary: var(--raised);
  --accent: var(--raised);
  --border: var(--line);
  --muted-foreground: var(--dim);
}

.page { max-width: clamp(1040px, var(--stage-width) + var(--beside-stage), 1640px); margin: 0 auto; padding: 0 20px 12px; }

.masthead { display: flex; flex-wrap: wrap; align-items: center; gap: 8px 16px; padding: 12px 0; }
.masthead h1 { margin: 0 auto 0 0; font: italic 600 1.8rem var(--font-heading); color: var(--lamp); }

.game {
  display: grid;
  grid-template-columns: minmax(0, max(560px, var(--stage-width))) minmax(350px, 1fr);
  grid-template-rows: auto 1fr;
  align-items: start;
  gap: 8px 16px;
  outline: none;
}

.stage { container: stage / inline-size; position: relative; overflow: hidden; border: 1px solid var(--line); border-radius: 14px; background: var(--panel); }
.scene { display: block; width: 100%; height: auto; user-select: none; }

.creak-0 { color: #9a93b5; }
.creak-1 { color: #e2cfa4; }
.creak-2 { color: #f5bb5c; }
.creak-3 { color: #fa9250; }
.creak-4 { color: #ff6b6b; }

.sidebar { display: grid; grid-area: 1 / 2 / 3; gap: 12px; }

.toolbar { display: flex; flex-wrap: wrap; align-items: start; gap: 4px 12px; }
.toolbar .tools { flex: 0 1 400px; justify-content: start; }
.toolbar button { padding-inline: 8px; }
.toolbar small { flex: 1 1 400px; line-height: 1.35; }

.panel {
  display: grid;
  gap: 10px;
  padding: 14px 16px;
  border: 1px solid var(--line);
  border-radius: 14px;
  background: var(--panel);
}

.panel :is(h2, p) { margin: 0; }
.panel h2 { font-size: 1.3rem; }
.tools { display: flex; flex-wrap: wrap; align-items: center; justify-content: space-between; gap: 4px; }
.tools [aria-pressed="true"], .give-up { color: var(--lamp); }

.tonight { gap: 4px; }
.tonight h2 { font: 600 1.2rem var(--font-heading); color: var(--lamp); }
.tonight .story { font-style: italic; color: var(--dim); }

dialog.roomy { width: min(740px, 100vw - 20px); max-width: none; }

@media (max-width: 860px) {
  :root { --figure-size: 31px; --caption-size: 25px; }
  .page { padding: 0 10px 16px; }
  .game { display: flex; flex-direction: column; align-items: stretch; gap: 6px; }
  .masthead h1 { font-size: 1.4rem; }
  .masthead { gap: 0 4px; padding: 2px 0 6px; }
  .masthead .tools { gap: 0; }
  .masthead .segmented { order: 1; width: 100%; }
  .masthead .segmented button { flex: auto; }
  .sidebar, .toolbar { display: contents; }
  .toolbar .tools, .toolbar small { flex: none; gap: 0; }
  .toolbar button { padding-inline: 6px; font-size: 0.875rem; }
  .panel { padding: 10px; }

  /* During play the tools stop at the bottom of the window, so that Give up is always in view. */
  :root:has(.turn) { scroll-padding-bottom: 48px; }
  .game:has(.turn) .toolbar .tools { position: sticky; bottom: 0; background: var(--night); }
}

/* Where there's little room, the moves have to be in view together with the stairs. */
@media (max-width: 860px), (max-height: 740px) {
  .tonight { order: 1; }
}

@media (prefers-reduced-motion: reduce) {
  * { animation: none !important; transition: none !important; }
}
