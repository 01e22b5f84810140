aside {
  display: flex;
  flex-direction: column;
  padding: 1rem 1.1rem;
  border: 1px solid var(--border);
  border-radius: 16px;
  background: var(--card);
}

h2 { margin: 0; font-size: 1.15rem; }
p { margin: 0; }
.tally, small { color: var(--muted-foreground); font-size: 0.85rem; font-variant-numeric: tabular-nums; }
progress { width: 100%; margin-block: 0.6rem 1rem; }
ol, ul { margin: 0; padding: 0; list-style: none; }

.chapter {
  --tone: var(--primary-text);
  position: relative;
  display: grid;
  grid-template-columns: 1.9rem minmax(0, 1fr);
  align-items: center;
  column-gap: 0.7rem;
  margin: 0;
  padding-bottom: 0.7rem;
}

.chapter.repairs { --tone: var(--destructive); }

/* The chapters are joined like pads on a track. */
.chapter:not(:last-child)::before {
  content: "";
  position: absolute;
  inset: 1.9rem auto 0 calc(0.95rem - 1px);
  border-left: 2px solid var(--border);
}

.dot {
  display: grid;
  place-items: center;
  height: 1.9rem;
  border: 2px solid var(--border);
  border-radius: 50%;
  color: var(--muted-foreground);
}

.name { display: flex; justify-content: space-between; align-items: baseline; }
.done .name { color: var(--muted-foreground); }
.done .dot { border-color: var(--tone); color: var(--tone); }
[aria-current=step] .dot { border-color: var(--tone); color: var(--card); background: var(--tone); }
[aria-current=step] .name { font-weight: 700; }

ul { grid-column: 2; font-size: 0.85rem; line-height: 1.3; }
ul li { margin: 0.35rem 0 0; }
.struck { color: var(--muted-foreground); text-decoration: line-through; }

.keys { margin-top: auto; color: var(--muted-foreground); font-size: 0.78rem; }
.keys span { display: inline-block; margin: 0.3rem 0.5rem 0 0; }
