section { scroll-margin-top: 1rem; }

.pairing-cards {
  display: grid;
  grid-template-columns: repeat(5, minmax(11rem, 1fr));
  gap: 0.75rem;
  width: auto;
  padding: 3px;
  overflow-x: auto;
  border: 0;
  background: none;
  box-shadow: none;
}

.pairing-cards :global([role="tab"]) {
  display: flex;
  flex-direction: column;
  align-items: stretch;
  gap: 0.15rem;
  height: auto;
  margin: 0;
  padding: 0.75rem 0.9rem;
  border: 1px solid var(--border);
  border-radius: var(--radius);
  color: var(--foreground);
  font-weight: 400;
  text-align: start;
  white-space: normal;
}

.pairing-cards :global([role="tab"]:hover) { background: var(--paper); }

.pairing-cards :global([role="tab"][aria-selected="true"]) {
  border-color: var(--gold);
  background: var(--paper);
  box-shadow: 0 0 0 1.5px var(--gold);
}

.heading, .cost { display: flex; justify-content: space-between; gap: 0.5rem; }
.heading { font: 1.2rem var(--font-heading); }

.idea {
  flex: 1;
  margin-bottom: 0.25rem;
  font: italic 0.95rem var(--font-heading);
  overflow-wrap: anywhere;
}

.cost { color: var(--family, var(--muted-foreground)); font-size: 0.8125rem; }
.cost span { overflow: hidden; text-overflow: ellipsis; white-space: nowrap; }

.spread { display: grid; grid-template-columns: minmax(0, 1fr); gap: 2rem; align-items: start; }

@media (min-width: 900px) {
  .spread { grid-template-columns: minmax(0, 1fr) 16.5rem; }
}
