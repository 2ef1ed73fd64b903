section { scroll-margin-top: 1rem; }

/* Stop stays within reach, however long the score is. */
.listening {
  position: sticky;
  top: 0;
  z-index: 1;
  margin-block: -0.5rem 1rem;
  padding-block: 0.5rem 0.75rem;
  border-bottom: 1px solid var(--border);
  background: var(--paper);
}

.spread { display: grid; grid-template-columns: minmax(0, 1fr); gap: 2rem; align-items: start; }

@media screen and (min-width: 900px) {
  .spread { grid-template-columns: minmax(0, 1fr) 16.5rem; }
  .controls { grid-area: 1 / 2; }
}

@media print {
  section, .spread, .spread > .stack { display: block; }
}
