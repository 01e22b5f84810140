/* Each side has its own tint, so that a glance tells them apart. */
.substrate { stroke-width: 5; }
.substrate-front { fill: #12523b; stroke: #2b7c5d; }
.substrate-back { fill: #12465a; stroke: #2c7089; }

.track { fill: none; stroke: #a9f0d2; stroke-opacity: 0.3; stroke-width: 4; stroke-linejoin: round; }
.track.far { stroke-opacity: 0.09; }

.key-outline { fill: #ffffff08; stroke: #ffffff1c; stroke-width: 3; }
.hole { fill: var(--mat); }
.hole.plated { stroke: #c08a4e; stroke-width: 5; }
.square-pad { fill: #c08a4e; }

text { fill: var(--silkscreen); font-weight: 600; text-anchor: middle; }
.legend { font-size: 32px; opacity: 0.85; }
.legend.long { font-size: 27px; }
.stamp { font-size: 40px; letter-spacing: 0.15em; text-transform: uppercase; opacity: 0.55; }
