main { --board-height: clamp(16rem, 100dvh - 25rem, 38rem); }
.work { display: grid; grid-template-columns: minmax(0, 1fr); gap: 0.75rem; align-content: start; }

.turn {
  display: flex;
  align-items: center;
  gap: 0.4rem;
  padding: 0.15rem 0.8rem;
  border-radius: 1rem;
  color: #241d00;
  background: var(--highlight);
  font-weight: 600;
}

.spotlight { fill: var(--highlight); fill-opacity: 0.12; stroke: var(--highlight); stroke-width: 5; }
.ring, .halo { fill: none; stroke: var(--highlight); stroke-width: 5; }
.halo { stroke-width: 12; opacity: 0.35; }

@media (prefers-reduced-motion: no-preference) {
  .halo { animation: glow 0.9s ease-in-out infinite alternate; }
}

@keyframes glow { to { opacity: 0.08; } }
