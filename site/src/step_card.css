.close-ups { display: flex; gap: 0.75rem; }
figure { flex: 0 1 9.25rem; width: 9.25rem; margin: 0; }
svg { display: block; width: 100%; aspect-ratio: 1; border-radius: 12px; background: var(--mat); }
figcaption { margin-top: 0.25rem; color: var(--muted-foreground); font-size: 0.78rem; text-align: center; }
