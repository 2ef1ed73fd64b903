section { scroll-margin-top: 1rem; }

.spread { display: grid; grid-template-columns: minmax(0, 1fr); gap: 2rem; align-items: start; }

@media (min-width: 900px) {
  .spread { grid-template-columns: minmax(0, 1fr) 16.5rem; }
  .plans { grid-area: 1 / 2; }
}
