.bench {
  container-type: inline-size;
  overflow: hidden;
  border-radius: 16px;
  color: var(--silkscreen);
  background:
    linear-gradient(#ffffff09 1px, transparent 1px) center / 28px 28px,
    linear-gradient(90deg, #ffffff09 1px, transparent 1px) center / 28px 28px,
    var(--mat);
}

header { display: flex; align-items: center; gap: 0.5rem 1rem; padding: 0.75rem 1rem 0; }
.facing { margin: 0; font-size: 0.85rem; color: #aab6bd; }
.facing strong { margin-right: 0.3rem; color: white; letter-spacing: 0.12em; text-transform: uppercase; }
.note { flex: 1; display: flex; justify-content: end; font-size: 0.85rem; }

.bench :global(.zoomable-frame) { background: none; }
.stage { width: 100cqw; padding: 0.75rem 1.5rem 3rem; }
.slot { perspective: 2600px; }

.turntable {
  position: relative;
  width: 100%;
  max-height: var(--board-height, 26rem);
  transform-style: preserve-3d;
  transition: transform 0.7s ease-in-out;
}

.turned, .face-back { transform: rotateY(180deg); }

/* The faces swap halfway through a turn, when the board is edge on. */
.face { position: absolute; inset: 0; visibility: hidden; transition: visibility 0s 0.35s; }
.face.up { visibility: visible; }
.face svg { width: 100%; height: 100%; overflow: visible; user-select: none; }

@media (prefers-reduced-motion: reduce) {
  .turntable, .face { transition: none; }
}

@media (max-width: 40rem) {
  header { flex-wrap: wrap; justify-content: space-between; }
  .note { order: 1; flex-basis: 100%; justify-content: start; min-height: 1.8rem; }
  .stage { padding-inline: 0.6rem; }
}
