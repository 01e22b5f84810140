.title { display: flex; flex-wrap: wrap; align-items: center; column-gap: 0.75rem; }
.title .badge { font-size: 0.9rem; }
.listen { margin-top: 0.5rem; }

/* This is as wide as the picture that it replaces, so that the buttons stay under the pointer. */
.again { flex: 0 1 9.25rem; font-weight: 600; }

@media (max-width: 40rem) {
  .again { flex-grow: 1; }
}
