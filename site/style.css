@import "stet/look";

@palette { color: #16795a; gray: warm }

/* The bench keeps its colors in light and dark, as a real one would. */
:root {
  --radius: 10px;
  --font-size: 0.95rem;
  --mat: #161b21;
  --silkscreen: #e9f3ec;
  --highlight: #ffe14a;
  --dead: #ff6b62;
}

.work { display: grid; grid-template-columns: minmax(0, 1fr); gap: 0.75rem; align-content: start; }

/* The card under the board. Its buttons keep to the bottom, so that they stay under the pointer. */
.panel {
  display: flex;
  flex-wrap: wrap;
  gap: 1rem 1.5rem;
  min-height: 12.75rem;
  padding: 1rem 1.25rem;
  border: 1px solid var(--border);
  border-radius: 16px;
  outline: none;
  background: var(--card);
}

.panel .words { flex: 1 1 20rem; display: grid; gap: 0.75rem; align-content: space-between; min-width: 0; }
.panel :is(h1, h2) { margin: 0.15rem 0 0.35rem; font-size: clamp(1.2rem, 4vw, 1.5rem); line-height: 1.2; }
.panel p { margin: 0; }
.panel.repair { min-height: 16.75rem; border-color: var(--destructive); }
.panel.repair .eyebrow { color: var(--destructive); }

.advice { max-width: 42rem; color: var(--muted-foreground); }

.eyebrow {
  color: var(--primary-text);
  font-size: 0.75rem;
  font-weight: 700;
  letter-spacing: 0.08em;
  text-transform: uppercase;
}

.close-ups { display: flex; gap: 0.75rem; min-width: 0; }
.close-up { flex: 0 1 9.25rem; width: 9.25rem; margin: 0; }
.close-up svg { display: block; width: 100%; aspect-ratio: 1; border-radius: 12px; background: var(--mat); }
.close-up figcaption { margin-top: 0.25rem; color: var(--muted-foreground); font-size: 0.78rem; text-align: center; }
