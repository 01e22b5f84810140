main {
  --board-height: clamp(16rem, 100dvh - 25rem, 38rem);
  display: grid;
  grid-template-columns: minmax(0, 1fr) 17rem;
  gap: 0.75rem;
}

/* A repair's card says more, so the board makes room for it. */
main.repairing { --board-height: clamp(13rem, 100dvh - 29rem, 34rem); }
main.checking-controller { --board-height: clamp(13rem, 100dvh - 32.5rem, 30.5rem); }

@media (max-width: 60rem) {
  main { grid-template-columns: minmax(0, 1fr); }
}

.turn {
  display: flex;
  align-items: center;
  gap: 0.4rem;
  padding: 0.15rem 0.8rem;
  border-radius: 1rem;
  color: #241d00;
  background: var(--highlight);
  font-weight: 600;
}
