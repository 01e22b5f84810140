.findings { flex: 0 1 20rem; }
.eyebrow { color: var(--destructive); }
ul { max-height: 9rem; margin: 0.3rem 0 0; padding: 0; overflow-y: auto; list-style: none; }

li {
  display: flex;
  justify-content: space-between;
  align-items: baseline;
  gap: 0.75rem;
  margin: 0;
  padding: 0.35rem 0;
  border-top: 1px solid var(--border);
  font-size: 0.88rem;
}

small { color: var(--muted-foreground); white-space: nowrap; }
