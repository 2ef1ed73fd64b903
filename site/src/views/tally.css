aside {
  display: grid;
  grid-template-columns: repeat(auto-fit, minmax(min(100%, 16rem), 1fr));
  gap: 1rem 2.5rem;
  outline: none;
}

h3 { margin-bottom: 0.25rem; color: var(--family, inherit); font-size: 1.2rem; overflow-wrap: anywhere; }
h3 small { color: var(--muted-foreground); font-size: 0.85em; font-style: italic; }

dl { display: block; margin: 0; }
dl div { display: flex; justify-content: space-between; gap: 1rem; padding-block: 0.1rem; }
dt, dd { margin: 0; color: inherit; font: inherit; }
dd { font-weight: 600; font-variant-numeric: tabular-nums; }
.free { color: var(--muted-foreground); }
.free dd { font-weight: 400; }

ul { margin: 0; padding: 0; list-style: none; }
li { display: flex; align-items: center; gap: 0.5rem; min-height: 1.75rem; }
li button { margin-inline-start: auto; margin-inline-end: 1rem; }

/* This is the ring that marks the note in the score. */
li::before {
  content: "";
  width: 0.9rem;
  height: 0.9rem;
  border: 2px solid var(--gold);
  border-radius: 50%;
  background: var(--gold-wash);
}

.grand-total { padding-top: 0.5rem; border-top: 3px double var(--staff-line); font: 1.3rem var(--font-heading); }
