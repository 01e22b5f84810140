.page { max-width: 105rem; margin-inline: auto; padding: 0 clamp(0.75rem, 2vw, 1.5rem) 1rem; }
header { display: flex; align-items: center; gap: 0.6rem; height: 3.75rem; }
header strong { margin-right: auto; }
