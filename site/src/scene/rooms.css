.wall { fill: #1d1f42; transition: fill 0.3s; }
.shade { fill: #77739c; }
.lamplight { fill: #fff0b8; opacity: 0; filter: blur(14px); }
.sleeper { transform: translate(174px, 158px) rotate(-24deg); transition: transform 0.3s; }
.quilting { stroke: #a56a92; stroke-width: 2; stroke-dasharray: 5 6; }
.awake .wall { fill: #c2934f; }
.awake .shade { fill: #fff6d6; }
.awake .lamplight { opacity: 0.7; }
.awake .sleeper { transform: translate(182px, 112px); }
.speech { font: italic 700 21px var(--font-heading); fill: #24223f; text-anchor: middle; }

.snore {
  fill: #aab4f5;
  font-family: var(--font-heading);
  font-style: italic;
  animation: snore 3s ease-in-out infinite;
}

.cabinet { fill: #4f6b83; transition: fill 0.5s; }
.glow { fill: var(--hum); opacity: 0; filter: blur(24px); transition: opacity 0.5s; }
.humming .glow { opacity: 0.25; }
.humming .cabinet { fill: #9fdcec; animation: rattle 0.16s linear infinite; }
.waves { fill: none; stroke: var(--hum); stroke-width: 4; stroke-linecap: round; }
.fridge text { font: italic 28px var(--font-heading); fill: var(--hum); text-anchor: middle; }

@keyframes snore { 50% { translate: 3px -7px; opacity: 0.5; } }
@keyframes rattle { 50% { translate: 1.2px 0; } }
