.causes { display: grid; gap: 0.4rem; margin: 0.75rem 0; padding: 0; list-style: none; }
li { margin: 0; }

li button {
  justify-content: space-between;
  gap: 0.75rem;
  width: 100%;
  height: auto;
  min-height: 2.75rem;
  padding-block: 0.4rem;
  text-align: start;
  white-space: normal;
}

small { color: var(--muted-foreground); white-space: nowrap; }
