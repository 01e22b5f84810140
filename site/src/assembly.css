.coming { opacity: 0.5; }

.lead { fill: none; stroke: #cfd6dc; stroke-width: 6; stroke-linecap: round; stroke-linejoin: round; }
.solder { fill: #e3e8ec; stroke: #8d99a3; stroke-width: 3; }
.glass { fill: #f0803c; }
.band { fill: #120d0a; }
.plastic { fill: #1e2126; stroke: #59616b; stroke-width: 3; stroke-linejoin: round; }
.contact { fill: none; stroke: #d9dfe4; stroke-width: 4; }
.module { fill: #3a2f7d; stroke: #6a5cc4; stroke-width: 3; }
.bridge { fill: none; stroke: #ff8fd0; stroke-width: 10; stroke-linecap: round; }

.housing { fill: #d8d3c6; }
.lid { fill: #f1ede3; }
.stem { fill: #c9703c; }
.cross { fill: none; stroke: #f6c398; stroke-width: 10; }
text { fill: #3a362e; font-size: 29px; font-weight: 700; text-anchor: middle; }

.keycap { fill: #f7f2e6; }
.keycap .skirt { fill: #cfc7b4; }
.keycap text { font-size: 58px; }
.keycap.named { fill: #f2b263; }
.keycap.named .skirt { fill: #c9853b; }
.keycap.named text { font-size: 42px; }

@media (prefers-reduced-motion: no-preference) {
  .keycap { animation: drop-on 0.35s ease-out backwards; }
}

@keyframes drop-on { from { opacity: 0; transform: translateY(-70px); } }
