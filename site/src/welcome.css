main {
  --board-height: clamp(18rem, 100dvh - 23rem, 36rem);
  display: grid;
  grid-template-columns: 21rem minmax(0, 1fr);
  gap: 2rem;
  align-items: start;
}

.choose { display: grid; gap: 1rem; }
h1 { margin: 0; font-size: 2.5rem; letter-spacing: -0.03em; }
p { margin: 0; }
button { width: 100%; min-height: 3rem; font-size: 1.05rem; }

fieldset { display: grid; gap: 0; margin: 0; padding: 0; border: 0; }
legend { margin-bottom: 0.5rem; padding: 0; font-weight: 600; }

.layouts { gap: 0.5rem; }

.layouts label {
  display: flex;
  align-items: center;
  gap: 1rem;
  width: 100%;
  padding: 0.7rem 0.9rem;
  border: 2px solid var(--border);
  border-radius: 12px;
  background: var(--card);
  cursor: pointer;
}

.layouts label:hover, .layouts label:has(:checked) { border-color: var(--primary); }
.layouts label:has(:checked) { background: color-mix(in srgb, var(--primary) 9%, var(--card)); }
.layouts label:has(:focus-visible) { outline: 2px solid var(--ring); outline-offset: 2px; }
.layouts label span { display: grid; }
.layouts label svg { flex: none; width: 5.5rem; height: 2.6rem; fill: var(--muted-foreground); }
.layouts label:has(:checked) svg { fill: var(--primary-text); }

.ticks { display: flex; flex-wrap: wrap; gap: 0 1.25rem; }
.ticks label { min-height: 2rem; align-items: center; cursor: pointer; }
.notes p { margin-top: 0.5rem; }

@media (max-width: 60rem) {
  main { grid-template-columns: minmax(0, 1fr); }
}
