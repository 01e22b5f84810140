.primary { min-width: 7.5rem; }
.finish { align-items: center; column-gap: 3rem; }
.finish h1 { font-size: 2.25rem; }
.finish textarea { flex: 1 1 16rem; min-height: 7rem; font-size: 1.2rem; }
