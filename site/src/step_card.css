.primary { min-width: 7.5rem; }
dl { display: grid; grid-template-columns: auto minmax(0, 1fr); gap: 0.15rem 0.75rem; margin: 0; line-height: 1.35; }
dt { margin: 0; color: var(--foreground); font-size: inherit; font-weight: 600; }
dd { max-width: 42rem; margin: 0; color: var(--muted-foreground); }
dd.suspect { color: var(--foreground); }

.finish { align-items: center; column-gap: 3rem; }
.finish h1 { font-size: 2.25rem; }
.finish textarea { flex: 1 1 16rem; min-height: 7rem; font-size: 1.2rem; }

/* The room for the words is fixed, so that the buttons don't move under a thumb between steps. */
@media (max-width: 40rem) {
  [aria-live] { min-height: 9rem; }
  .repair [aria-live] { min-height: 17.5rem; }
  dl { display: block; }
  dt { float: left; margin-right: 0.5rem; }
  dd + dt, dd + dt + dd { margin-top: 0.25rem; }
  .row > button { flex: 1 1 auto; min-height: 2.75rem; }
}
