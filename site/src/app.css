.page { max-width: 105rem; margin-inline: auto; padding: 0 clamp(0.75rem, 2vw, 1.5rem) 1rem; }
header { display: flex; align-items: center; gap: 0.6rem; height: 3.75rem; }
header strong { margin-right: auto; }

@media (max-width: 30rem) {
  header { gap: 0.4rem; }
  header strong { font-size: 0.85rem; line-height: 1.15; }
  header button { padding-inline: 0.5rem; }
}
