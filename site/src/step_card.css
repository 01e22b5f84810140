.primary { min-width: 7.5rem; }
.finish { align-items: center; column-gap: 3rem; }
.finish h1 { font-size: 2.25rem; }
.finish textarea { flex: 1 1 16rem; min-height: 7rem; font-size: 1.2rem; }

/* The room for the words is fixed, so that the buttons don't move under a thumb between steps. */
@media (max-width: 40rem) {
  [aria-live] { min-height: 9rem; }
  .row > button { flex: 1 1 auto; min-height: 2.75rem; }
}
