.cards {
  display: grid;
  grid-template-columns: repeat(auto-fit, minmax(min(100%, 28rem), 1fr));
  gap: 1.25rem;
}

.family { display: flex; flex-direction: column; gap: 0.6rem; border-top: 4px solid var(--family); }
header { display: flex; align-items: start; justify-content: space-between; gap: 1rem; }

.names { display: grid; flex: 1; min-width: 0; }

.names input {
  width: 100%;
  max-width: 18rem;
  min-height: 0;
  height: auto;
  padding: 0.1rem 0;
  border: 0;
  border-bottom: 1px dotted var(--staff-line);
  border-radius: 0;
  background: none;
  box-shadow: none;
}

.name { color: var(--family); font: 1.5rem var(--font-heading); }
.title { font: italic 1.1rem var(--font-heading); }
.listen { min-width: 6rem; }
