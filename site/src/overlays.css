.highlight { pointer-events: none; }
.spotlight { fill: var(--highlight); fill-opacity: 0.12; stroke: var(--highlight); stroke-width: 5; }
.ring, .halo { fill: none; stroke: var(--highlight); stroke-width: 5; }
.halo { stroke-width: 12; opacity: 0.35; }

@media (prefers-reduced-motion: no-preference) {
  .halo { animation: glow 0.9s ease-in-out infinite alternate; }
}

@keyframes glow { to { opacity: 0.08; } }

.cut-off { fill: none; stroke: var(--highlight); stroke-width: 7; stroke-linejoin: round; opacity: 0.85; }
.cut-off.broken { stroke-dasharray: 14 14; }

.tile { color: #dfe8e3; cursor: pointer; outline: none; }
.tile-face { fill: #10201bf0; stroke: #ffffff50; stroke-width: 4; transition: fill 0.15s; }
.tile text { fill: currentColor; font-size: 66px; font-weight: 700; text-anchor: middle; }
.tile text.long { font-size: 50px; }
.tile path { fill: none; stroke: currentColor; stroke-width: 7; stroke-linecap: round; stroke-linejoin: round; }

.tile-responds { color: #c9ffe4; }
.tile-responds .tile-face { fill: #17734ff2; stroke: #6ff0b077; }
.tile-dead { color: white; }
.tile-dead .tile-face { fill: #b3302af2; stroke: var(--dead); }
.tile:is(:hover, :focus-visible) .tile-face { stroke: white; stroke-width: 8; }
