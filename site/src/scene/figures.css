.figure { transition: translate 0.5s ease-in-out; filter: drop-shadow(0 0 2px #0b0c20); }
.limb { fill: none; stroke-linecap: round; stroke-linejoin: round; }
.hop { animation: hop 0.5s ease-in-out; }
.pupil { animation: glance 5s infinite; }
.tail { transform-origin: 18px -8px; animation: swish 2.6s ease-in-out infinite; }
.cat text { font-size: 18px; font-weight: 700; fill: #4a2410; text-anchor: middle; }

@keyframes hop { 50% { translate: 0 -22px; rotate: 5deg; } }
@keyframes glance { 0%, 60%, 90% { translate: 0; } 65%, 85% { translate: -3px -1px; } }
@keyframes swish { 50% { rotate: 16deg; } }
